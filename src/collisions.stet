// The graph of collisions. Its nodes are the spots where a label could go, and an edge joins two
// rivals: spots that overlap, or that belong to the same point. So a legible layout is a set of
// spots with no rivals among them, and the search wants the set that's worth most.
import graph { Graph }
import parallel
import ./old_module { Offer, Proposal }
import ./rect { Rect }
import ./rect_index { RectIndex }
import ./store_map { Priority, StoreMap }

// Priority in the high bits and a count of labels in the low ones. So a sum compares by total
// priority, and then by the number of labels.
pub type Worth = i128

pub fn worth_of(priority: Priority) -> Worth { (i128(priority) << 48) + 1 }

pub data Spot {
  point: Size,
  proposal: Size,  // its index among the point's proposals
  box: Rect,
  worth: Worth,
  is_incumbent: Bool,  // whether it's in the layout to beat, which starts as the old module's
}

pub fn total_worth(spots: [Spot]) -> Worth { spots.sum(spot => spot.worth) }

// The proposals that are on the map and clear of every marker, in order of point and then proposal.
pub fn usable_spots(map: StoreMap, offers: [Offer]) -> List<Spot> {
  markers = map.markers()
  var spots = List<Spot>()
  for point, offer in offers {
    worth = worth_of(map.points[point].priority)
    for proposal, Proposal { box, .. } in offer.proposals {
      if map.frame().contains(box) and markers.find_overlap(box) is none {
        spots.push(Spot { point, proposal, box, worth, is_incumbent: offer.taken == proposal })
      }
    }
  }

  spots
}

// Where thousands of branches share an address or a street, nearly all their spots collide, and the
// graph would be quadratic. Only a few of those labels can be shown. So this leaves out each spot
// that overlaps `limit` better ones, which are worth more or else are smaller. It keeps the
// incumbents.
pub fn without_long_shots(spots: [Spot], limit: Size) -> List<Spot> {
  ranked = spots.sorted_by(spot => (-spot.worth, spot.box.area()))
  boxes = RectIndex.of(ranked.map(spot => spot.box))
  kept = parallel.filled_by(ranked.size, rank => {
    spot = ranked[rank]
    if spot.is_incumbent or boxes.count_overlaps(spot.box, end: rank, limit: limit) < limit {
      some(spot)
    } else {
      none
    }
  })

  kept.filter_map(spot => spot).sorted_by(spot => (spot.point, spot.proposal))
}

// A spot's id is its index in `spots`.
pub type Collisions { pub readonly spots: List<Spot>, graph: Graph }

pub fn Collisions.of(take spots: List<Spot>) -> Collisions {
  boxes = RectIndex.of(spots.map(spot => spot.box))
  var ids_by_point = Map<Size, List<Size>>()
  for id, spot in spots { ids_by_point.get_or_insert(spot.point, []).push(id) }

  graph = Graph.parallel_filled_by(spots.size, (edit rivals, id) => {
    for other in boxes.overlaps(spots[id].box) + ids_by_point[spots[id].point] {
      if other != id { rivals.push(other) }
    }

    rivals.sort()
    rivals.dedup()
  })

  Collisions { spots, graph }
}

pub fn Collisions.edge_count(self) -> Size { @graph.targets.size }

// In ascending order.
pub fn Collisions.rivals(self, id: Size) -> [u32] { @graph.successors(id) }

pub fn Collisions.are_rivals(self, a: Size, b: Size) -> Bool {
  rivals = @rivals(a)
  at = rivals.partition_point(rival => rival < b)
  at < rivals.size and rivals[at] == b
}

// What a layout would be worth if it showed the label of every point here.
pub fn Collisions.worth_of_every_label(self) -> Worth {
  Map.of(@spots, spot => (spot.point, spot.worth)).values().sum()
}

pub fn Collisions.incumbents(self) -> List<Spot> { @spots.filter(spot => spot.is_incumbent) }

// If `from` is in the layout to beat, `to` takes its place there.
pub fn Collisions.pass_on_incumbency(edit self, from: Size, to: Size) {
  if replace(edit @spots[from].is_incumbent, false) { @spots[to].is_incumbent = true }
}

// The graph of just the spots that are to be kept.
pub fn Collisions.only(self, is_kept: [Bool]) -> Collisions {
  var members = List<u32>(), new_ids = List<Size?>.filled(@spots.size, none)
  for id in 0..@spots.size {
    if not is_kept[id] { continue }
    new_ids[id] = members.size
    members.push(u32(id))
  }

  @subgraph(members, new_ids)
}

// Splits the graph into parts that don't affect each other.
pub fn Collisions.tangles(self) -> List<Collisions> {
  components = @graph.connected_components()
  var new_ids = List<Size?>.filled(@spots.size, none)
  for component in 0..components.count {
    for new_id, id in components.members(component) { new_ids[id] = new_id }
  }

  List.filled_by(components.count, component => @subgraph(components.members(component), new_ids))
}

// The members have to be in ascending order, which keeps each list of rivals sorted.
fn Collisions.subgraph(self, members: [u32], new_ids: [Size?]) -> Collisions {
  graph = Graph.of(members, (edit edges, id) => {
    for rival in @rivals(id) {
      if new_ids[rival] is some(new_id) { edges.add(new_id) }
    }
  })

  Collisions { spots: members.map(id => @spots[id]), graph }
}
