// Finds a small tangle's best layout, by trying a spot both ways and following what comes of each.
//
// Each decision may make other choices safe, or cut the tangle into parts that are searched
// separately. A branch is dropped as soon as it can't beat the best layout so far.
import ./collisions { Collisions, Spot, Worth, total_worth }
import ./optimum { optimal_layout, optimum, optimum_in, with_or_without }
import ./safe_choices { Settlement }
import ./search_spec { are_separate, clash, is_layout_of, is_same, worth_of_spots }

part proofs/exhaustive

// The search gives up on a tangle after this much work, which is counted in edges looked at. A
// count gives the same answer on any machine, where a time limit wouldn't.
const max_spots = 200
const budget_per_spot = 2_000

pub data TooTangled {}

// Returns the best layout, which is `known` unless another is worth more.
pub fn best_layout(tangle: Collisions, known: [Spot]) -> List<Spot> {
  proved require is_layout_of(known, tangle.spots)
  claim if succeeds {
    is_layout_of(result, tangle.spots) and worth_of_spots(result) >= worth_of_spots(known)
  }

  claim if succeeds { worth_of_spots(result) >= optimum(tangle.spots) }

  if total_worth(known) == ceiling(tangle) { return known }
  if tangle.spots.size > max_spots { fail TooTangled {} }

  var budget = budget_per_spot * tangle.spots.size
  branch(tangle, total_worth(known), edit budget) else known
}

spec fn is_best_above(floor: Int, found: List<Spot>?, spots: [Spot]) -> Bool {
  match found {
    some(layout) => is_layout_of(layout, spots)
      and worth_of_spots(layout) > floor
      and worth_of_spots(layout) >= optimum(spots)
    none => optimum(spots) <= floor
  }
}

// Returns the best layout if it's worth more than `floor`, and otherwise none.
fn branch(tangle: Collisions, floor: Worth, edit budget: Int) -> List<Spot>? {
  claim if succeeds { is_best_above(floor, result, tangle.spots) }

  budget -= tangle.edge_count()
  if budget < 0 { fail TooTangled {} }

  ids = List<Size>.filled_by(tangle.spots.size, id => id)
  pivot = ids.max_by(id => tangle.rivals(id).size) else panic("a tangle has spots")
  spot = tangle.spots[pivot]
  others = tangle.only(ids.map(id => id != pivot))
  compatible = tangle.only(ids.map(id => id != pivot and not tangle.are_rivals(pivot, id)))

  proof with_or_without(tangle.spots, spot, others.spots, compatible.spots)
  without = solve(others, floor, edit budget)
  to_beat = if without is some(layout) { total_worth(layout) } else { floor }
  rest = solve(compatible, to_beat - spot.worth, edit budget) else return without
  rest + [spot]
}

// The same, for a graph that may have safe choices or several tangles.
fn solve(take graph: Collisions, floor: Worth, edit budget: Int) -> List<Spot>? {
  claim if succeeds { is_best_above(floor, result, (old graph).spots) }

  spec spots = graph.spots
  Settlement { settled, tangles } = safe_choices.settle(graph)
  ceilings = tangles.map(tangle => ceiling(tangle))
  prove every at in 0..=tangles.size { optimum_in(tangles[at..]) <= ceilings[at..].sum() }
  var layout = copy settled, best_case = total_worth(settled) + ceilings.sum()
  if best_case <= floor { return none }

  for at, tangle in tangles {
    invariant is_layout_of(layout, spots)
    invariant every later in at..tangles.size { are_separate(layout, tangles[later].spots) }
    invariant best_case == worth_of_spots(layout) + ceilings[at..].sum() and best_case > floor
    invariant optimum(spots) <= worth_of_spots(layout) + optimum_in(tangles[at..])

    from_others = best_case - ceilings[at]
    part = try branch(tangle, floor - from_others, edit budget)
    best_case = from_others + total_worth(part)
    layout.extend(part)
  }

  layout
}

// No layout is worth more than this.
fn ceiling(tangle: Collisions) -> Worth {
  claim result >= optimum(tangle.spots)

  min(tangle.worth_of_every_label(), cover_by_cliques(tangle))
}

// A layout has at most one spot from a clique, which is a group of mutual rivals. So if cliques are
// given prices that cover each spot's worth, no layout is worth more than the sum of the prices.
fn cover_by_cliques(tangle: Collisions) -> Worth {
  claim result >= optimum(tangle.spots)

  spec best = ids_of(optimal_layout(tangle.spots), tangle.spots)
  var uncovered: List<Worth> = tangle.spots.map(spot => spot.worth), total: Worth = 0
  order = List<Size>.filled_by(tangle.spots.size, id => id).sorted_by(id => tangle.rivals(id).size)
  for at, id in order {
    // The total so far, with what's still uncovered of the best layout, is always a bound.
    invariant uncovered.size == tangle.spots.size
      and optimum(tangle.spots) <= total + sum_at(best, uncovered)
    invariant every done in order[..at] { uncovered[done] <= 0 }

    while uncovered[id] > 0 {
      // Whatever the prices don't yet pay for, of the best layout, is still uncovered.
      invariant uncovered.size == tangle.spots.size
        and optimum(tangle.spots) <= total + sum_at(best, uncovered)
      invariant every done in order[..at] { uncovered[done] <= 0 }

      (clique, price) = clique_around(id, tangle, uncovered)
      spec before = uncovered
      for member in clique { uncovered[member] -= price }

      proof pays_once(best, clique, price, before, uncovered, tangle.spots)
      total += price
    }
  }

  prove every worth in uncovered { worth <= 0 }
  total
}

// Returns a clique of spots that aren't covered yet, and the price that covers one of them.
fn clique_around(id: Size, tangle: Collisions, uncovered: [Worth]) -> (List<Size>, Worth) {
  require id < uncovered.size, uncovered.size == tangle.spots.size, uncovered[id] > 0
  claim is_clique(result.0, tangle.spots) and result.1 > 0

  var clique: List<Size> = [id], price = uncovered[id]
  for rival in tangle.rivals(id) {
    if uncovered[rival] > 0 and clique.all(member => tangle.are_rivals(member, rival)) {
      clique.push(rival)
      price = min(price, uncovered[rival])
    }
  }

  (clique, price)
}

spec fn is_clique(ids: [Size], spots: [Spot]) -> Bool {
  (every id in ids { id < spots.size }) and every i, a in ids {
    every j, b in ids { i == j or (a != b and clash(spots[a], spots[b])) }
  }
}
