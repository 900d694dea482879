// The last pass. The search doesn't care which spot a label has, but a reader does, and the old
// module lists its proposals best first. So each label moves to its first free spot, and each
// omitted one takes any room that's left.
import ./collisions { Spot }
import ./rect_index { RectIndex }

// A spot's id here is its index in `spots`, which has those that get room first at the front.
type Sheet {
  spots: List<Spot>,
  boxes: RectIndex,
  blockers: List<Int>,  // for each spot, how many labels of other points overlap it
  to_try: Heap<Size> = Heap(),
}

// `spots` is every usable spot, and `choices` has the proposal that each point gets.
pub fn tidy(spots: [Spot], edit choices: [Size?]) {
  // Omitted labels go first, so that none loses its room to a label that only wants a nicer spot.
  var sheet = Sheet.of(spots.sorted_by(spot => (choices[spot.point] is not none, -spot.worth)))
  var placed = List<Size?>.filled(choices.size, none)
  for id in 0..spots.size {
    sheet.to_try.push(id, (a, b) => a < b)
    Spot { point, proposal, .. } = sheet.spots[id]
    if choices[point] != proposal { continue }
    placed[point] = id
    sheet.block_around(id, 1)
  }

  // Each move shows one more label or takes one to an earlier proposal, so this ends.
  while sheet.to_try.pop((a, b) => a < b) is some(id) {
    Spot { point, proposal, .. } = sheet.spots[id]
    if sheet.blockers[id] > 0 { continue }
    if placed[point] is some(current) {
      if sheet.spots[current].proposal <= proposal { continue }
      sheet.block_around(current, -1)
    }

    sheet.block_around(id, 1)
    placed[point] = id
    choices[point] = proposal
  }
}

fn Sheet.of(take spots: List<Spot>) -> Sheet {
  boxes = RectIndex.of(spots.map(spot => spot.box))
  Sheet { blockers: List.filled(spots.size, 0), boxes, spots }
}

// Counts a label's arrival or departure. A spot that it frees is tried again.
fn Sheet.block_around(edit self, id: Size, change: Int) {
  for other in @boxes.overlaps(@spots[id].box) {
    if @spots[other].point == @spots[id].point { continue }
    @blockers[other] += change
    if @blockers[other] == 0 { @to_try.push(other, (a, b) => a < b) }
  }
}
