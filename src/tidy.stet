// The last pass. The search doesn't care which spot a label has, but a reader does. So each label
// moves to its first free spot, by `Spot.rank`, and each omitted one takes any room that's left.
import ./collisions { Spot }
import ./rect_index { RectIndex }
import ./search_spec {
  are_distinct, are_sound, blocks, is_chosen, is_no_better, is_outdone, none_moved_back,
}

part proofs/tidy

// A spot's id here is its index in `spots`, which has those that get room first at the front.
type Sheet {
  spots: List<Spot>,
  boxes: RectIndex,
  blockers: List<Int>,  // for each spot, how many labels of other points overlap it
  to_try: Heap<Size> = Heap(),
}
  claim @blockers.size == @spots.size and @boxes.rects == @spots.map(spot => spot.box)

// `spots` is every usable spot, and `choices` has the proposal that each point gets.
pub fn tidy(spots: [Spot], edit choices: [Size?]) {
  proved require are_distinct(spots) and are_sound(choices, spots)
  claim are_sound(choices, spots)
  claim none_moved_back(old choices, choices, spots)
  claim every spot in spots { is_no_better(spot, spots, choices) }

  // Omitted labels go first, so that none loses its room to a label that only wants a nicer spot.
  // Of the others, those that want a preferred position go first.
  var sheet = Sheet.of(spots.sorted_by(spot => {
    is_shown = choices[spot.point] is not none
    (is_shown, is_shown and not spot.is_preferred, -spot.worth)
  }))

  spec ranked = sheet.spots
  prove are_distinct(ranked) and are_sound(choices, ranked)
  var placed = List<Size?>.filled(choices.size, none)
  for id in 0..spots.size {
    invariant sheet.spots == ranked and sheet.counts(placed)
    invariant placed.size == choices.size
    invariant every point, slot in placed {
      if slot is some(at) {
        at < id and ranked[at].point == point and is_chosen(ranked[at], choices)
      }
    }

    invariant every at in 0..id {
      sheet.to_try.items().has(at)
        and if is_chosen(ranked[at], choices) { placed[ranked[at].point] == at }
    }

    sheet.to_try.push(id, (a, b) => a < b)
    Spot { point, proposal, .. } = sheet.spots[id]
    if choices[point] != proposal { continue }
    placed[point] = id
    sheet.block_around(id, 1)
  }

  // Each move shows one more label or takes one to a lower rank, so this ends.
  while sheet.to_try.pop((a, b) => a < b) is some(id) {
    invariant sheet.spots == ranked and sheet.counts(placed)
    invariant are_placed(choices, ranked, placed)
    invariant every slot in placed {
      if slot is some(at) { sheet.blockers[at] == 0 }
    }

    // A spot that isn't waiting to be tried is either blocked or no improvement.
    invariant every at, spot in ranked {
      sheet.to_try.items().has(at) or sheet.blockers[at] > 0 or is_outdone(spot, ranked, choices)
    }

    Spot { point, proposal, .. } = sheet.spots[id]
    if sheet.blockers[id] > 0 { continue }
    if placed[point] is some(current) {
      if sheet.spots[current].rank() <= sheet.spots[id].rank() { continue }
      sheet.block_around(current, -1)
    }

    sheet.block_around(id, 1)
    placed[point] = id
    choices[point] = proposal
  }

  proof finished(sheet, placed, choices)
  proof in_any_order(ranked, spots, choices)
}

// `placed` has the id of each point's chosen spot.
spec fn are_placed(choices: [Size?], spots: [Spot], placed: [Size?]) -> Bool {
  placed.size == choices.size and every point, slot in placed {
    match slot {
      some(id) => id < spots.size and spots[id].point == point and is_chosen(spots[id], choices)
      none => choices[point] is none
    }
  }
}

spec fn is_blocker(slot: Size?, spots: [Spot], spot: Spot) -> Bool {
  slot is some(id) and id < spots.size and blocks(spots[id], spot)
}

spec fn Sheet.counts(self, placed: [Size?]) -> Bool {
  every id, spot in @spots {
    @blockers[id] == placed.count(slot => is_blocker(slot, @spots, spot))
  }
}

fn Sheet.of(take spots: List<Spot>) -> Sheet {
  boxes = RectIndex.of(spots.map(spot => spot.box))
  Sheet { blockers: List.filled(spots.size, 0), boxes, spots }
}

// Counts a label's arrival or departure. A spot that it frees is tried again.
fn Sheet.block_around(edit self, id: Size, change: Int) {
  require id < @spots.size
  claim @spots == old @spots
  claim every other, spot in @spots {
    @blockers[other] == (old @blockers)[other] + if blocks(@spots[id], spot) { change } else { 0 }
  }

  claim every other, spot in @spots {
    if (old @to_try).items().has(other) or (blocks(@spots[id], spot) and @blockers[other] == 0) {
      @to_try.items().has(other)
    }
  }

  neighbors = @boxes.overlaps(@spots[id].box)
  for at, other in neighbors {
    invariant every each, spot in @spots {
      @blockers[each]
        == (old @blockers)[each]
          + if neighbors[..at].has(each) and blocks(@spots[id], spot) { change } else { 0 }
    }

    invariant every each, spot in @spots {
      if (old @to_try).items().has(each)
          or (neighbors[..at].has(each) and blocks(@spots[id], spot) and @blockers[each] == 0) {
        @to_try.items().has(each)
      }
    }

    if @spots[other].point == @spots[id].point { continue }
    @blockers[other] += change
    if @blockers[other] == 0 { @to_try.push(other, (a, b) => a < b) }
  }
}
