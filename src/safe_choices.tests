import ./collisions { total_worth }
import ./plain_search { best_worth, can_coexist, random_spots, span }

test "one free spot can settle a whole row" {
  // Each point's right spot overlaps the next one's left, and nothing is right of the last.
  var spots = [span(0, 5, 11)] + List<Spot>()
  for point in 1..50 {
    spots.push(span(point, point * 10, point * 10 + 4))
    spots.push(span(point, point * 10 + 5, point * 10 + 11))
  }

  settlement = settle(Collisions.of(spots))
  expect settlement.tangles.is_empty() and settlement.settled.size == 50
}

test "a real trade-off is left to the search" {
  settlement = settle(Collisions.of([span(0, 0, 10, 2), span(1, 5, 25, 3), span(2, 20, 30, 2)]))
  expect settlement.settled.is_empty() and settlement.tangles.size == 1
}

test "settling never loses the best layout" (seed: u64) {
  spots = random_spots(seed)
  Settlement { settled, tangles } = settle(Collisions.of(spots))
  expect total_worth(settled) + tangles.sum(tangle => best_worth(tangle.spots)) == best_worth(spots)
}

test "the layout to beat stays legible, and loses nothing" (seed: u64) {
  graph = Collisions.of(random_spots(seed))
  Settlement { settled, tangles } = settle(graph)
  incumbents = settled + tangles.flat_map(tangle => tangle.incumbents())
  expect can_coexist(incumbents) and total_worth(incumbents) >= total_worth(graph.incumbents())
}
