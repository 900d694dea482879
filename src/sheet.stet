// A layout that's being changed a label at a time, and that knows what's in the way of each spot.
// Unlike the graph of collisions, it has no list of rivals, so it can hold all the spots of a
// crowd.
import ./collisions { Spot }
import ./rect_index { RectIndex }
import ./search_spec { blocks }

// A spot's id is its index in `spots`.
pub type Sheet {
  pub readonly spots: List<Spot>,
  pub readonly placed: List<Size?>,  // the id of each point's spot
  boxes: RectIndex,
  blockers: List<Int>,  // for each spot, how many labels of other points overlap it
}
  claim @boxes.rects == @spots.map(spot => spot.box)
  claim every spot in @spots { spot.point < @placed.size }
  claim every point, slot in @placed {
    if slot is some(id) { id < @spots.size and @spots[id].point == point }
  }
  claim @blockers.size == @spots.size and every id, spot in @spots {
    @blockers[id] == @placed.count(slot => is_blocker(slot, @spots, spot))
  }

pub spec fn is_blocker(slot: Size?, spots: [Spot], spot: Spot) -> Bool {
  slot is some(id) and id < spots.size and blocks(spots[id], spot)
}

pub fn Sheet.blank(take spots: List<Spot>, point_count: Size) -> Sheet {
  require every spot in spots { spot.point < point_count }
  claim result.spots == old spots and result.placed.size == point_count
  claim every slot in result.placed { slot is none }

  Sheet {
    placed: List.filled(point_count, none),
    boxes: RectIndex.of(spots.map(spot => spot.box)),
    blockers: List.filled(spots.size, 0),
    spots,
  }
}

// Whether no other point's label overlaps the spot.
pub fn Sheet.is_free(self, id: Size) -> Bool {
  require id < @spots.size
  claim result == every slot in @placed { not is_blocker(slot, @spots, @spots[id]) }

  @blockers[id] == 0
}

// The spots that overlap this one, including itself.
pub fn Sheet.neighbors(self, id: Size) -> List<Size> { @boxes.overlaps(@spots[id].box) }

pub fn Sheet.put(edit self, id: Size) {
  require id < @spots.size
  proved require @placed[@spots[id].point] is none
  claim @spots == old @spots and @placed == (old @placed).with_item_at(@spots[id].point, id)

  @placed[@spots[id].point] = id
  block_around(id, 1, @spots, @boxes, edit @blockers)
}

pub fn Sheet.lift(edit self, id: Size) {
  require id < @spots.size
  proved require @placed[@spots[id].point] == id
  claim @spots == old @spots and @placed == (old @placed).with_item_at(@spots[id].point, none)

  @placed[@spots[id].point] = none
  block_around(id, -1, @spots, @boxes, edit @blockers)
}

// Counts a label's arrival or departure.
fn block_around(id: Size, change: Int, spots: [Spot], boxes: RectIndex, edit blockers: [Int]) {
  require id < spots.size, blockers.size == spots.size
  proved require boxes.rects == spots.map(spot => spot.box)
  claim every other, spot in spots {
    blockers[other] == (old blockers)[other] + if blocks(spots[id], spot) { change } else { 0 }
  }

  neighbors = boxes.overlaps(spots[id].box)
  for at, other in neighbors {
    invariant every each, spot in spots {
      blockers[each]
        == (old blockers)[each]
          + if neighbors[..at].has(each) and blocks(spots[id], spot) { change } else { 0 }
    }

    if spots[other].point != spots[id].point { blockers[other] += change }
  }
}
