// Settles the choices that can't make the best layout any worse.
//
// There's one rule. A spot can stand in for a rival if it's worth as much, and collides with
// nothing that the rival doesn't. Any layout could swap the rival for it, so the rival is ruled
// out. That may let other spots stand in for theirs, and a spot that's left with no rivals is
// settled.
import ./collisions { Collisions, Spot }
import ./search_spec {
  are_among, are_parts_of, are_separate, clash, is_layout_of, is_same, worth_of_spots,
  worth_to_beat, worth_to_beat_in,
}

pub data Settlement { settled: List<Spot>, tangles: List<Collisions> }

// The incumbents that are left, with the settled spots, are worth at least what they were before.
pub fn settle(take graph: Collisions) -> Settlement {
  claim result.divides((old graph).spots)
  claim result.worth_to_beat() >= worth_to_beat((old graph).spots)

  spec spots = graph.spots
  is_open = rule_out_spots(edit graph)
  open = graph.only(is_open)
  prove are_among(open.spots, spots)
  parts = open.tangles()
  prove are_parts_of(parts, spots)
  Settlement.of(parts, proof_only(spots))
}

// The settled spots are a layout, which can be joined by any layout of each tangle.
pub spec fn Settlement.divides(self, spots: [Spot]) -> Bool {
  is_layout_of(@settled, spots)
    and are_parts_of(@tangles, spots)
    and every tangle in @tangles { are_separate(@settled, tangle.spots) }
}

pub spec fn Settlement.worth_to_beat(self) -> Int {
  worth_of_spots(@settled) + worth_to_beat_in(@tangles)
}

fn Settlement.of(take parts: List<Collisions>, spots: ProofOnly<List<Spot>>) -> Settlement {
  proved require are_parts_of(parts, spots)
  claim result.divides(spots)
  claim result.worth_to_beat() >= worth_to_beat_in(old parts)

  spec all = parts
  var settled = List<Spot>(), tangles = List<Collisions>()
  for at, part in take parts {
    invariant is_layout_of(settled, spots) and are_parts_of(tangles, spots)
    invariant every tangle in tangles { are_separate(settled, tangle.spots) }
    invariant every later in at..all.size {
      are_separate(settled, all[later].spots)
        and every tangle in tangles { are_separate(tangle.spots, all[later].spots) }
    }

    invariant worth_of_spots(settled) + worth_to_beat_in(tangles) >= worth_to_beat_in(all[..at])

    if part.spots is [alone] { settled.push(alone) } else { tangles.push(part) }
  }

  Settlement { settled, tangles }
}

// The graph still has the same spots, and its incumbents are open and have lost no worth.
spec fn has_kept(graph: Collisions, is_open: [Bool], spots: [Spot]) -> Bool {
  graph.spots.size == spots.size
    and is_open.size == spots.size
    and (every id, spot in graph.spots {
      is_same(spot, spots[id]) and (is_open[id] or not spot.is_incumbent)
    })
    and worth_to_beat(graph.spots) >= worth_to_beat(spots)
}

// Returns whether each spot is still open.
fn rule_out_spots(edit graph: Collisions) -> List<Bool> {
  claim has_kept(graph, result, (old graph).spots)

  var is_open = List.filled(graph.spots.size, true)
  var queue = Deque<Size>(), is_queued = List.filled(graph.spots.size, true)
  for id in 0..graph.spots.size { queue.push_back(id) }

  while queue.pop_front() is some(id) {
    invariant has_kept(graph, is_open, (old graph).spots)

    is_queued[id] = false
    if not is_open[id] { continue }
    for rival in copy graph.rivals(id) {
      invariant has_kept(graph, is_open, (old graph).spots) and is_open[id]

      if not is_open[rival] or not can_stand_in(graph, is_open, id, rival) { continue }
      is_open[rival] = false
      graph.pass_on_incumbency(rival, id)

      // These each have one rival fewer now.
      for freed in graph.rivals(rival) {
        if is_open[freed] and not replace(edit is_queued[freed], true) { queue.push_back(freed) }
      }
    }
  }

  is_open
}

fn can_stand_in(graph: Collisions, is_open: [Bool], id: Size, rival: Size) -> Bool {
  require id < graph.spots.size, rival < graph.spots.size, is_open.size == graph.spots.size
  claim if result {
    graph.spots[id].worth >= graph.spots[rival].worth and every other, spot in graph.spots {
      if is_open[other] and other != id and clash(graph.spots[id], spot) {
        clash(graph.spots[rival], spot)
      }
    }
  }

  graph.spots[id].worth >= graph.spots[rival].worth
    and graph.rivals(id)
      .all(other => other == rival or not is_open[other] or graph.are_rivals(rival, other))
}
