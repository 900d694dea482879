// A layout that's being changed a label at a time, and that knows what's in the way of each spot.
// Unlike the graph of collisions, it has no list of rivals, so it can hold all the spots of a
// crowd.
import ./collisions { Spot }
import ./rect_index { RectIndex }
import ./search_spec { blocks }

part proofs/sheet

// The labels of other points that overlap a spot. Where there's only one, the sum is its id.
data Blockers { count: Int = 0, id_sum: Int = 0 }

// A spot's id is its index in `spots`.
pub type Sheet {
  pub readonly spots: List<Spot>,
  pub readonly placed: List<Size?>,  // the id of each point's spot
  boxes: RectIndex,
  ids_by_point: List<List<Size>>,
  blockers: List<Blockers>,  // for each spot
}
  claim @boxes.rects == @spots.map(spot => spot.box)
  claim every spot in @spots { spot.point < @placed.size }
  claim every point, slot in @placed {
    if slot is some(id) { id < @spots.size and @spots[id].point == point }
  }
  claim @ids_by_point.size == @placed.size and every point, ids in @ids_by_point {
    (every id in ids { id < @spots.size and @spots[id].point == point })
      and every id, spot in @spots { spot.point != point or ids.has(id) }
  }
  claim every slot in @placed {
    if slot is some(id) {
      every other in @placed { not is_blocker(other, @spots, @spots[id]) }
    }
  }
  claim @blockers.size == @spots.size and every id, spot in @spots {
    @blockers[id].count == @placed.count(slot => is_blocker(slot, @spots, spot))
      and @blockers[id].id_sum == @placed.sum(slot => id_if_blocker(slot, @spots, spot))
  }

pub spec fn is_blocker(slot: Size?, spots: [Spot], spot: Spot) -> Bool {
  slot is some(id) and id < spots.size and blocks(spots[id], spot)
}

spec fn id_if_blocker(slot: Size?, spots: [Spot], spot: Spot) -> Int {
  if is_blocker(slot, spots, spot) and slot is some(id) { id } else { 0 }
}

// No label of another point overlaps the spot.
pub spec fn Sheet.is_clear(self, spot: Spot) -> Bool {
  every slot in @placed { not is_blocker(slot, @spots, spot) }
}

// The same, but for the label of the point `ignored`.
pub spec fn Sheet.is_clear_without(self, ignored: Int, spot: Spot) -> Bool {
  every point, slot in @placed { point == ignored or not is_blocker(slot, @spots, spot) }
}

pub spec fn Sheet.has_placed(self, id: Int) -> Bool {
  0 <= id < @spots.size and @placed.get(@spots[id].point) is some(some(at)) and at == id
}

pub fn Sheet.blank(take spots: List<Spot>, point_count: Size) -> Sheet {
  require every spot in spots { spot.point < point_count }
  claim result.spots == old spots and result.placed.size == point_count
  claim every slot in result.placed { slot is none }

  var ids_by_point = List.filled(point_count, List<Size>())
  for id, spot in spots { ids_by_point[spot.point].push(id) }

  Sheet {
    placed: List.filled(point_count, none),
    boxes: RectIndex.of(spots.map(spot => spot.box)),
    ids_by_point,
    blockers: List.filled(spots.size, Blockers {}),
    spots,
  }
}

pub fn Sheet.is_free(self, id: Size) -> Bool {
  require id < @spots.size
  claim result == @is_clear(@spots[id])

  @blockers[id].count == 0
}

// Returns the id of the label that's in the spot's way, if there's exactly one.
pub fn Sheet.only_blocker(self, id: Size) -> Size? {
  require id < @spots.size
  claim if result is some(label) {
    @has_placed(label)
      and blocks(@spots[label], @spots[id])
      and @is_clear_without(@spots[label].point, @spots[id])
  }

  claim if result is none and not @is_clear(@spots[id]) {
    every point in 0..@placed.size { not @is_clear_without(point, @spots[id]) }
  }

  proof sum_is_the_only_one(@placed, @spots, @spots[id])
  if @blockers[id].count == 1 { Size(@blockers[id].id_sum) } else { none }
}

pub fn Sheet.spots_of(self, point: Size) -> [Size] {
  require point < @placed.size
  claim every id in result { id < @spots.size and @spots[id].point == point }
  claim every id, spot in @spots { spot.point != point or result.has(id) }

  @ids_by_point[point]
}

// The spots that overlap this one, including itself.
pub fn Sheet.neighbors(self, id: Size) -> List<Size> { @boxes.overlaps(@spots[id].box) }

pub fn Sheet.put(edit self, id: Size) {
  require id < @spots.size
  proved require @placed[@spots[id].point] is none and @is_clear(@spots[id])
  claim @spots == old @spots and @placed == (old @placed).with_item_at(@spots[id].point, id)

  @placed[@spots[id].point] = id
  block_around(id, 1, @spots, @boxes, edit @blockers)
}

pub fn Sheet.lift(edit self, id: Size) {
  require id < @spots.size
  proved require @has_placed(id)
  claim @spots == old @spots and @placed == (old @placed).with_item_at(@spots[id].point, none)

  @placed[@spots[id].point] = none
  block_around(id, -1, @spots, @boxes, edit @blockers)
}

// Counts a label's arrival or departure.
fn block_around(id: Size, change: Int, spots: [Spot], boxes: RectIndex, edit blockers: [Blockers]) {
  require id < spots.size, blockers.size == spots.size
  proved require boxes.rects == spots.map(spot => spot.box)
  claim every other, spot in spots {
    differ_by(
      if blocks(spots[id], spot) { change } else { 0 },
      id,
      (old blockers)[other],
      blockers[other],
    )
  }

  neighbors = boxes.overlaps(spots[id].box)
  for at, other in neighbors {
    invariant every each, spot in spots {
      step = if neighbors[..at].has(each) and blocks(spots[id], spot) { change } else { 0 }
      differ_by(step, id, (old blockers)[each], blockers[each])
    }

    if spots[other].point == spots[id].point { continue }
    blockers[other].count += change
    blockers[other].id_sum += change * id
  }
}

spec fn differ_by(change: Int, id: Int, before: Blockers, after: Blockers) -> Bool {
  after.count == before.count + change and after.id_sum == before.id_sum + change * id
}
