// Settles the choices that can't make the best layout any worse.
//
// There's one rule. A spot can stand in for a rival if it's worth as much, and collides with
// nothing that the rival doesn't. Any layout could swap the rival for it, so the rival is ruled
// out. That may let other spots stand in for theirs, and a spot that's left with no rivals is
// settled.
import ./collisions { Collisions, Spot }

pub data Settlement { settled: List<Spot>, tangles: List<Collisions> }

// The incumbents that are left, with the settled spots, are worth at least what they were before.
pub fn settle(take graph: Collisions) -> Settlement {
  is_open = rule_out_spots(edit graph)
  var settled = List<Spot>(), tangles = List<Collisions>()
  for tangle in take graph.only(is_open).tangles() {
    if tangle.spots is [alone] { settled.push(alone) } else { tangles.push(tangle) }
  }

  Settlement { settled, tangles }
}

// Returns whether each spot is still open.
fn rule_out_spots(edit graph: Collisions) -> List<Bool> {
  var is_open = List.filled(graph.spots.size, true)
  var queue = Deque<Size>(), is_queued = List.filled(graph.spots.size, true)
  for id in 0..graph.spots.size { queue.push_back(id) }

  while queue.pop_front() is some(id) {
    is_queued[id] = false
    if not is_open[id] { continue }
    for rival in copy graph.rivals(id) {
      if not is_open[rival] or not can_stand_in(graph, is_open, id, rival) { continue }
      is_open[rival] = false
      graph.pass_on_incumbency(rival, id)

      // These each have one rival fewer now.
      for freed in graph.rivals(rival) {
        if is_open[freed] and not replace(edit is_queued[freed], true) { queue.push_back(freed) }
      }
    }
  }

  is_open
}

fn can_stand_in(graph: Collisions, is_open: [Bool], id: Size, rival: Size) -> Bool {
  graph.spots[id].worth >= graph.spots[rival].worth
    and graph.rivals(id)
      .all(other => other == rival or not is_open[other] or graph.are_rivals(rival, other))
}
