// Settles the choices that can't make the best layout any worse.
//
// There's one rule. A spot can stand in for a rival if it's worth as much, and collides with
// nothing that the rival doesn't. Any layout could swap the rival for it, so the rival is ruled
// out. That may let other spots stand in for theirs, and a spot that's left with no rivals is
// settled.
import ./collisions { Collisions, Spot }
import ./optimum {
  at_most_one, more_spots_never_hurt, none_is_better, optimal_layout, optimum, optimum_in,
}
import ./search_spec {
  are_parts_of, are_separate, clash, is_among, is_layout_of, is_same, worth_of_spots, worth_to_beat,
  worth_to_beat_in,
}

pub data Settlement { settled: List<Spot>, tangles: List<Collisions> }

// The incumbents that are left, with the settled spots, are worth at least what they were before.
pub fn settle(take graph: Collisions) -> Settlement {
  claim result.divides((old graph).spots)
  claim result.worth_to_beat() >= worth_to_beat((old graph).spots)
  claim result.optimum() >= optimum((old graph).spots)

  spec spots = graph.spots
  is_open = rule_out_spots(edit graph)
  open = graph.only(is_open)
  proof more_spots_never_hurt(open_spots(spots, is_open), open.spots)
  parts = open.tangles()
  Settlement.of(parts, proof_only(spots))
}

// The settled spots are a layout, which can be joined by any layout of each tangle.
pub spec fn Settlement.divides(self, spots: [Spot]) -> Bool {
  is_layout_of(@settled, spots)
    and are_parts_of(@tangles, spots)
    and every tangle in @tangles { are_separate(@settled, tangle.spots) }
}

pub spec fn Settlement.worth_to_beat(self) -> Int {
  worth_of_spots(@settled) + worth_to_beat_in(@tangles)
}

pub spec fn Settlement.optimum(self) -> Int { worth_of_spots(@settled) + optimum_in(@tangles) }

fn Settlement.of(take parts: List<Collisions>, spots: ProofOnly<List<Spot>>) -> Settlement {
  proved require are_parts_of(parts, spots)
  claim result.divides(spots)
  claim result.worth_to_beat() >= worth_to_beat_in(old parts)
  claim result.optimum() >= optimum_in(old parts)

  spec all = parts
  var settled = List<Spot>(), tangles = List<Collisions>()
  for at, part in take parts {
    invariant is_layout_of(settled, spots) and are_parts_of(tangles, spots)
    invariant every tangle in tangles { are_separate(settled, tangle.spots) }
    invariant every later in at..all.size {
      are_separate(settled, all[later].spots)
        and every tangle in tangles { are_separate(tangle.spots, all[later].spots) }
    }

    invariant worth_of_spots(settled) + worth_to_beat_in(tangles) >= worth_to_beat_in(all[..at])
    invariant worth_of_spots(settled) + optimum_in(tangles) >= optimum_in(all[..at])

    prove if part.spots.size == 1 { optimum(part.spots) <= part.spots[0].worth } by {
      at_most_one(part.spots, part.spots[0].worth)
    }

    if part.spots is [alone] { settled.push(alone) } else { tangles.push(part) }
  }

  Settlement { settled, tangles }
}

// The graph still has the same spots, and its incumbents are open and have lost no worth.
spec fn has_kept(graph: Collisions, is_open: [Bool], spots: [Spot]) -> Bool {
  graph.spots.size == spots.size
    and is_open.size == spots.size
    and (every id, spot in graph.spots {
      is_same(spot, spots[id]) and (is_open[id] or not spot.is_incumbent)
    })
    and worth_to_beat(graph.spots) >= worth_to_beat(spots)
    and optimum(open_spots(spots, is_open)) >= optimum(spots)
}

spec fn open_spots(spots: [Spot], is_open: [Bool]) -> [Spot] {
  opaque

  require is_open.size == spots.size
  claim every spot in result {
    any id, each in spots { is_open[id] and each == spot }
  }

  claim every id, spot in spots {
    if is_open[id] { is_among(spot, result) }
  }

  range_list(0, spots.size)
    .filter_map(id => if is_open.get(id) == true { spots.get(id) } else { none })
}

// Returns whether each spot is still open.
fn rule_out_spots(edit graph: Collisions) -> List<Bool> {
  claim has_kept(graph, result, (old graph).spots)

  var is_open = List.filled(graph.spots.size, true)
  var queue = Deque<Size>(), is_queued = List.filled(graph.spots.size, true)
  for id in 0..graph.spots.size { queue.push_back(id) }

  spec spots = graph.spots
  proof more_spots_never_hurt(spots, open_spots(spots, is_open))
  while queue.pop_front() is some(id) {
    invariant has_kept(graph, is_open, (old graph).spots)

    is_queued[id] = false
    if not is_open[id] { continue }
    for rival in copy graph.rivals(id) {
      invariant has_kept(graph, is_open, (old graph).spots) and is_open[id]

      if not is_open[rival] or not can_stand_in(graph, is_open, id, rival) { continue }
      proof ruling_out_is_safe(spots, is_open, id, rival)
      is_open[rival] = false
      graph.pass_on_incumbency(rival, id)

      // These each have one rival fewer now.
      for freed in graph.rivals(rival) {
        if is_open[freed] and not replace(edit is_queued[freed], true) { queue.push_back(freed) }
      }
    }
  }

  is_open
}

fn can_stand_in(graph: Collisions, is_open: [Bool], id: Size, rival: Size) -> Bool {
  require id < graph.spots.size, rival < graph.spots.size, is_open.size == graph.spots.size
  claim if result { stands_in(graph.spots, is_open, id, rival) }

  graph.spots[id].worth >= graph.spots[rival].worth
    and graph.rivals(id)
      .all(other => other == rival or not is_open[other] or graph.are_rivals(rival, other))
}

spec fn stands_in(spots: [Spot], is_open: [Bool], id: Size, rival: Size) -> Bool {
  id < spots.size
    and rival < spots.size
    and is_open.size == spots.size
    and spots[id].worth >= spots[rival].worth
    and every other, spot in spots {
      if is_open[other] and other != id and clash(spots[id], spot) { clash(spots[rival], spot) }
    }
}

// If the best layout has the rival, the spot that stands in for it makes one that's as good.
proof fn ruling_out_is_safe(spots: [Spot], is_open: [Bool], id: Size, rival: Size) {
  require stands_in(spots, is_open, id, rival),
    id != rival,
    is_open[id],
    clash(spots[id], spots[rival])
  claim optimum(open_spots(spots, is_open.with_item_at(rival, false)))
    >= optimum(open_spots(spots, is_open))

  best = optimal_layout(open_spots(spots, is_open))
  remaining = open_spots(spots, is_open.with_item_at(rival, false))
  if best.find_where(spot => is_same(spot, spots[rival])) is some(at) {
    prove every other, spot in best {
      other == at or (is_among(spot, remaining) and not clash(spots[id], spot))
    }

    none_is_better(best.with_item_at(at, spots[id]), remaining)
  } else {
    none_is_better(best, remaining)
  }
}
