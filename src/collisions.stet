// The graph of collisions. Its nodes are the spots where a label could go, and an edge joins two
// rivals: spots that overlap, or that belong to the same point. So a legible layout is a set of
// spots with no rivals among them, and the search wants the set that's worth most.
import parallel
import ./old_module { Offer, Proposal }
import ./optimum { at_most_all_parts, at_most_every_label, optimum, optimum_in }
import ./rect { Rect }
import ./rect_index { RectIndex }
import ./search_spec {
  are_among, are_distinct, are_parts_of, are_the_usable_spots, clash, cover_nothing,
  incumbents_agree, is_among, is_genuine, is_same, is_usable, lists, worth_if_chosen,
  worth_if_incumbent, worth_of_choices, worth_to_beat, worth_to_beat_in,
}
import ./store_map { Priority, StoreMap }

// Priority in the high bits and a count of labels in the middle ones, less 1 for a short name. So a
// sum of fewer than 2^32 compares by total priority, then by the number of labels, and then by how
// few are shortened.
pub type Worth = i128

pub fn worth_of(priority: Priority, is_short: Bool = false) -> Worth {
  (i128(priority) << 64) + (1 << 32) - if is_short { 1 } else { 0 }
}

pub data Spot {
  point: Size,
  proposal: Size,  // its index among the point's proposals
  box: Rect,
  worth: Worth where it > 0,
  is_incumbent: Bool,          // whether it's in the layout to beat
  is_preferred: Bool = false,  // whether it's in its point's preferred position
}

fn Spot.priority(self) -> i128 { @worth >> 64 }

// Of one point's spots, the lowest is the first choice. Worth leads, so that no name is shortened
// just to get its preferred position.
pub fn Spot.rank(self) -> (Worth, Bool, Size) { (-@worth, not @is_preferred, @proposal) }

pub fn total_worth(spots: [Spot]) -> Worth { spots.sum(spot => spot.worth) }

// The proposals that are on the map and clear of every marker, in order of point and then proposal.
// The incumbents are the choices in `start`.
pub fn usable_spots(map: StoreMap, offers: [Offer], start: [Size?]) -> List<Spot> {
  require offers.size == map.points.size
  proved require cover_nothing(start, map, offers)
  claim are_the_usable_spots(result, map, offers)
  claim incumbents_agree(result)
  claim worth_to_beat(result) == worth_of_choices(start, map, offers, offers.size)

  markers = map.markers()
  var spots = List<Spot>()
  for point, offer in offers {
    invariant are_distinct(spots)

    invariant every done in 0..point {
      every index, each in offers[done].proposals {
        if is_usable(each.box, map) { lists(spots, done, index) }
      }
    }

    invariant worth_to_beat(spots) == worth_of_choices(start, map, offers, point)

    spec before = spots
    for proposal, Proposal { position, box, is_short } in offer.proposals {
      invariant every spot in spots {
        (spot.point < point or (spot.point == point and spot.proposal < proposal))
          and is_genuine(spot, map, offers)
          and spot.is_incumbent == (start[spot.point] == spot.proposal)
      }

      invariant every index in 0..proposal {
        if is_usable(offer.proposals[index].box, map) { lists(spots, point, index) }
      }

      invariant worth_to_beat(spots)
        == worth_to_beat(before)
          + if start[point] is some(taken) and taken < proposal {
            worth_if_chosen(point, start, map, offers)
          } else {
            0
          }

      if has_room(box, map, markers) {
        spots.push(Spot {
          point,
          proposal,
          box,
          worth: worth_of(map.points[point].priority, is_short),
          is_incumbent: start[point] == proposal,
          is_preferred: map.points[point].preferred_position == position,
        })
      }
    }
  }

  spots
}

fn has_room(box: Rect, map: StoreMap, markers: RectIndex) -> Bool {
  proved require markers.rects == map.points.map(point => point.marker())
  claim result == is_usable(box, map)

  map.frame().contains(box) and markers.find_overlap(box) is none
}

// Where thousands of branches share an address or a street, nearly all their spots collide, and the
// graph would be quadratic. Only a few of those labels can be shown. So this leaves out each spot
// that overlaps `limit` better ones, which have more priority or else are smaller. By worth, every
// short spot would lose to the full ones, though it's the short ones that make room. It keeps the
// incumbents.
pub fn without_long_shots(spots: [Spot], limit: Size) -> List<Spot> {
  claim every spot in result { spots.has(spot) }
  claim if incumbents_agree(spots) { incumbents_agree(result) }
  claim worth_to_beat(result) == worth_to_beat(spots)
  claim if result.size == spots.size { are_among(spots, result) }

  ranked = spots.sorted_by(spot => (-spot.priority(), spot.box.area()))
  boxes = RectIndex.of(ranked.map(spot => spot.box))
  is_kept = parallel.filled_by(ranked.size, rank => {
    spot = ranked[rank]
    spot.is_incumbent or boxes.count_overlaps(spot.box, end: rank, limit: limit) < limit
  })

  select(ranked, is_kept).sorted_by(spot => (spot.point, spot.proposal))
}

fn select(spots: [Spot], is_kept: [Bool]) -> List<Spot> {
  require is_kept.size == spots.size
  claim if result.size == spots.size { result == spots }
  claim every spot in result { spots.has(spot) }
  claim if incumbents_agree(spots) { incumbents_agree(result) }
  claim if every id, spot in spots { is_kept[id] or not spot.is_incumbent } {
    worth_to_beat(result) == worth_to_beat(spots)
  }

  var kept = List<Spot>()
  for id, spot in spots {
    invariant every each in kept {
      any done in 0..id { spots[done] == each }
    }

    invariant kept.size < id or kept == spots[..id]
    invariant if every at, each in spots { is_kept[at] or not each.is_incumbent } {
      worth_to_beat(kept) == worth_to_beat(spots[..id])
    }

    if is_kept[id] { kept.push(spot) }
  }

  kept
}

// A spot's id is its index in `spots`.
pub type Collisions { pub readonly spots: List<Spot>, rival_lists: List<List<u32>> }
  claim @rival_lists.size == @spots.size and @spots.size <= 1 << 32
  claim every id, rivals in @rival_lists { are_rivals_of(id, rivals, @spots) }
  claim incumbents_agree(@spots)

// The list has every other spot that clashes with this one, and nothing else.
pub spec fn are_rivals_of(id: Int, rivals: [u32], spots: [Spot]) -> Bool {
  0 <= id < spots.size
    and (every rival in rivals {
      rival < spots.size and rival != id and clash(spots[id], spots[rival])
    })
    and every other, spot in spots {
      if other != id and clash(spots[id], spot) {
        any rival in rivals { rival == other }
      }
    }
}

pub fn Collisions.of(take spots: List<Spot>) -> Collisions {
  require spots.size <= 1 << 32
  proved require incumbents_agree(spots)
  claim result.spots == old spots

  boxes = RectIndex.of(spots.map(spot => spot.box))
  var ids_by_point = Map<Size, List<Size>>()
  for id, spot in spots {
    invariant every point, ids in ids_by_point {
      every each in ids { each < spots.size and spots[each].point == point }
    }

    invariant every done in 0..id {
      ids_by_point.get(spots[done].point) is some(ids) and ids.has(done)
    }

    ids_by_point.get_or_insert(spot.point, []).push(id)
  }

  rival_lists = parallel.filled_by(spots.size, id => {
    find_rivals(id, spots, boxes, ids_by_point[spots[id].point])
  })

  Collisions { spots, rival_lists }
}

fn find_rivals(id: Size, spots: [Spot], boxes: RectIndex, siblings: [Size]) -> List<u32> {
  require id < spots.size
  claim if boxes.rects == spots.map(spot => spot.box) and are_siblings(siblings, spots[id], spots) {
    are_rivals_of(id, result, spots)
  }

  sorted_without(boxes.overlaps(spots[id].box) + siblings, id)
}

// The ids are those of all the spots that have this one's point.
spec fn are_siblings(ids: [Size], of: Spot, spots: [Spot]) -> Bool {
  (every id in ids { id < spots.size and spots[id].point == of.point })
    and every id, spot in spots { spot.point != of.point or ids.has(id) }
}

// The ids in ascending order, with no repeats.
fn sorted_without(take ids: List<Size>, left_out: Size) -> List<u32> {
  claim every id in result { id != left_out and (old ids).has(id) }
  claim every id in old ids {
    id == left_out or any kept in result { kept == id }
  }

  ids.retain(id => id != left_out)
  ids.sort()
  ids.dedup()
  ids.map(id => u32(id))
}

pub fn Collisions.edge_count(self) -> Size { @rival_lists.sum(rivals => rivals.size) }

// In ascending order.
pub fn Collisions.rivals(self, id: Size) -> [u32] {
  require id < @spots.size
  claim are_rivals_of(id, result, @spots)

  @rival_lists[id]
}

pub fn Collisions.are_rivals(self, a: Size, b: Size) -> Bool {
  require a < @spots.size, b < @spots.size
  claim result == (a != b and clash(@spots[a], @spots[b]))

  a != b and (@spots[a].point == @spots[b].point or @spots[a].box.overlaps(@spots[b].box))
}

// What a layout would be worth if it showed the best label of every point here.
pub fn Collisions.worth_of_every_label(self) -> Worth {
  claim result >= optimum(@spots)

  var labels = Map<Size, Worth>()
  for spot in @spots {
    edit best = labels.get_or_insert(spot.point, spot.worth)
    best = max(best, spot.worth)
  }

  proof at_most_every_label(@spots, labels.entry_list())
  labels.values().sum()
}

pub fn Collisions.incumbents(self) -> List<Spot> { @spots.filter(spot => spot.is_incumbent) }

// If `from` is in the layout to beat, `to` takes its place there.
pub fn Collisions.pass_on_incumbency(edit self, from: Size, to: Size) {
  require from < @spots.size, to < @spots.size
  proved require from != to
    and clash(@spots[from], @spots[to])
    and @spots[to].worth >= @spots[from].worth
  proved require every id, spot in @spots {
    if @spots[from].is_incumbent and spot.is_incumbent and id != from {
      not clash(spot, @spots[to])
    }
  }

  claim @spots.size == old @spots.size and not @spots[from].is_incumbent
  claim every id, spot in @spots {
    is_same(spot, (old @spots)[id]) and (id == from or id == to or spot == (old @spots)[id])
  }

  claim worth_to_beat(@spots) >= worth_to_beat(old @spots)

  if replace(edit @spots[from].is_incumbent, false) { @spots[to].is_incumbent = true }
}

// The graph of just the spots that are to be kept.
pub fn Collisions.only(self, is_kept: [Bool]) -> Collisions {
  require is_kept.size == @spots.size
  claim every id, spot in @spots {
    if is_kept[id] { is_among(spot, result.spots) }
  }

  claim every spot in result.spots {
    any id, each in @spots { is_kept[id] and each == spot }
  }

  claim if every id, spot in @spots { is_kept[id] or not spot.is_incumbent } {
    worth_to_beat(result.spots) == worth_to_beat(@spots)
  }

  var members = List<u32>(), new_ids = List<u32?>.filled(@spots.size, none)
  for id in 0..@spots.size {
    invariant members.size <= id and new_ids.size == @spots.size
    invariant every at, member in members {
      member < id and new_ids[member] is some(new_id) and new_id == at
    }

    invariant every other, new_id in new_ids {
      if new_id is some(at) { at < members.size and members[at] == other }
    }

    invariant every member in members { is_kept[member] }
    invariant every done in 0..id {
      if is_kept[done] { new_ids[done] is not none }
    }

    invariant if every at, spot in @spots { is_kept[at] or not spot.is_incumbent } {
      worth_to_beat_among(members, @spots) == worth_to_beat(@spots[..id])
    }

    if not is_kept[id] { continue }
    new_ids[id] = u32(members.size)
    members.push(u32(id))
  }

  @subgraph(members, new_ids)
}

spec fn worth_to_beat_among(members: [u32], spots: [Spot]) -> Int {
  members.sum(id => if id < spots.size { worth_if_incumbent(spots[id]) } else { 0 })
}

// Splits the graph into parts that don't affect each other.
pub fn Collisions.tangles(self) -> List<Collisions> {
  claim are_parts_of(result, @spots)
  claim optimum_in(result) >= optimum(@spots)
  claim worth_to_beat_in(result) == worth_to_beat(@spots)

  (tangle_of, count) = @number_tangles()
  var groups = List.filled(count, List<u32>()), new_ids = List<u32?>()
  for id, tangle in tangle_of {
    invariant groups.size == count and new_ids.size == id
    invariant every number, members in groups {
      members.size <= id and every at, member in members {
        member < id
          and tangle_of[member] == number
          and new_ids[member] is some(new_id)
          and new_id == at
      }
    }

    invariant every other, new_id in new_ids {
      new_id is some(at)
        and at < groups[tangle_of[other]].size
        and groups[tangle_of[other]][at] == other
    }

    invariant groups.sum(members => worth_to_beat_among(members, @spots))
      == worth_to_beat(@spots[..id])

    new_ids.push(u32(groups[tangle].size))
    groups[tangle].push(u32(id))
  }

  tangles = groups.map(members => @subgraph(members, new_ids))
  prove every id, spot in @spots { is_among(spot, tangles[tangle_of[id]].spots) }
  proof at_most_all_parts(@spots, tangles)
  tangles
}

// Returns the number of each spot's tangle, and how many there are.
fn Collisions.number_tangles(self) -> (List<Size>, Size) {
  claim result.0.size == @spots.size and every number in result.0 { number < result.1 }
  claim every a in 0..@spots.size {
    every b in 0..@spots.size {
      if clash(@spots[a], @spots[b]) { result.0[a] == result.0[b] }
    }
  }

  var numbers = List<Size?>.filled(@spots.size, none), count = 0, to_visit = List<Size>()
  for first in 0..@spots.size {
    invariant 0 <= count <= first and to_visit.is_empty() and numbers.size == @spots.size
    invariant every id, number in numbers {
      if number is some(n) { n < count } else { id >= first }
    }

    invariant have_spread(numbers, @spots, [])

    if numbers[first] is not none { continue }
    numbers[first] = count
    to_visit.push(first)
    while to_visit.pop() is some(id) {
      invariant numbers.size == @spots.size
      invariant every each, number in numbers {
        if number is some(n) { n <= count } else { each > first }
      }

      invariant every each in to_visit { each < numbers.size and numbers[each] == count }
      invariant have_spread(numbers, @spots, to_visit)

      @spread(id, count, edit numbers, edit to_visit)
    }

    count += 1
  }

  (numbers.map(number => number else panic("every spot was reached")), count)
}

// Each spot that has a number has passed it on to its rivals, unless it's still to be visited.
spec fn have_spread(numbers: [Size?], spots: [Spot], to_visit: [Size]) -> Bool {
  numbers.size == spots.size and every a in 0..spots.size {
    every b in 0..spots.size {
      if numbers[a] is not none and clash(spots[a], spots[b]) {
        numbers[b] == numbers[a] or to_visit.has(a)
      }
    }
  }
}

// Gives the number to each of the spot's rivals that has none yet.
fn Collisions.spread(
  self,
  id: Size,
  number: Size,
  edit numbers: [Size?],
  edit to_visit: List<Size>,
) {
  require id < @spots.size, numbers.size == @spots.size
  claim every other, before in old numbers {
    if before is none and other != id and clash(@spots[id], @spots[other]) {
      numbers[other] == number and to_visit.has(other)
    } else {
      numbers[other] == before
    }
  }

  claim every other in old to_visit { to_visit.has(other) }
  claim every other in to_visit {
    (old to_visit).has(other) or (other < numbers.size and numbers[other] == number)
  }

  for rival in @rivals(id) {
    if numbers[rival] is not none { continue }
    numbers[rival] = number
    to_visit.push(rival)
  }
}

// The members have to be in ascending order, which keeps each list of rivals sorted.
fn Collisions.subgraph(self, members: [u32], new_ids: [u32?]) -> Collisions {
  proved require new_ids.size == @spots.size and members.size <= @spots.size
  proved require every at, id in members {
    id < @spots.size and new_ids[id] is some(new_id) and new_id == at
  }

  proved require every id in members {
    every other, new_id in new_ids {
      if new_id is some(at) and clash(@spots[id], @spots[other]) {
        at < members.size and members[at] == other
      }
    }
  }

  claim result.spots == members.map(id => @spots[id])
  claim worth_to_beat(result.spots) == worth_to_beat_among(members, @spots)

  Collisions {
    spots: members.map(id => @spots[id]),
    rival_lists: members.map(id => @rivals(id).filter_map(rival => new_ids[rival])),
  }
}
