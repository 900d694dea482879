// The last pass. The search doesn't care which spot a label has, but a reader does, and the old
// module lists its proposals best first. So each label moves to its first free spot, and each
// omitted one takes any room that's left.
import ./collisions { Spot }
import ./rect_index { RectIndex }

type Sheet {
  spots: [Spot],
  boxes: RectIndex,
  blockers: List<Int>,  // for each spot, how many labels of other points overlap it
}

// `spots` is every usable spot, in order, and `choices` has the proposal that each point gets.
pub fn tidy(spots: [Spot], edit choices: [Size?]) {
  var sheet = Sheet {
    spots,
    boxes: RectIndex.of(spots.map(spot => spot.box)),
    blockers: List.filled(spots.size, 0),
  }

  var placed = List<Size?>.filled(choices.size, none)
  for id, spot in spots {
    if choices[spot.point] != spot.proposal { continue }
    placed[spot.point] = id
    sheet.block_around(id, 1)
  }

  // Omitted labels go first, so that none loses its room to a label that only wants a nicer spot.
  order = List<Size>
    .filled_by(spots.size, id => id)
    .sorted_by(id => (choices[spots[id].point] is not none, -spots[id].worth))

  // Each move shows one more label or takes one to an earlier proposal, so this ends.
  var has_moved = true
  while replace(edit has_moved, false) {
    for id in order {
      Spot { point, proposal, .. } = spots[id]
      if sheet.blockers[id] > 0 { continue }
      if placed[point] is some(current) {
        if spots[current].proposal <= proposal { continue }
        sheet.block_around(current, -1)
      }

      sheet.block_around(id, 1)
      placed[point] = id
      choices[point] = proposal
      has_moved = true
    }
  }
}

fn Sheet.block_around(edit self, id: Size, change: Int) {
  for other in @boxes.overlaps(@spots[id].box) {
    if @spots[other].point != @spots[id].point { @blockers[other] += change }
  }
}
