import ./collisions { total_worth }
import ./plain_search { best_worth, can_coexist, random_spots, span }

fn incumbent(spot: Spot) -> Spot { Spot { ..spot, is_incumbent: true } }

test "a row of labels shuffles along to let one more in" {
  var spots: List<Spot> = [span(0, 5, 11)]
  for point in 1..6 {
    spots.push(incumbent(span(point, point * 10, point * 10 + 4, priority: 9)))
    spots.push(span(point, point * 10 + 5, point * 10 + 11, priority: 9))
  }

  expect improve(Collisions.of(spots)).size == 6
}

test "one label gives way to two, but only if they're worth as much" {
  sides = [span(0, 0, 10, 2), span(2, 20, 30, 2)]
  expect improve(Collisions.of(sides + [incumbent(span(1, 5, 25, each(3, 4)))])) == sides

  important = incumbent(span(1, 5, 25, 5))
  expect improve(Collisions.of(sides + [important])) == [important]
}

test "the layout is legible, and no worse than the one to beat" (seed: u64) {
  tangle = Collisions.of(random_spots(seed))
  layout = improve(tangle)
  expect can_coexist(layout) and total_worth(layout) >= total_worth(tangle.incumbents())
}

test "it nearly always finds the best layout of a small tangle" {
  var best_count = 0
  for seed in 0..100 {
    spots = random_spots(u64(seed))
    if total_worth(improve(Collisions.of(spots))) == best_worth(spots) { best_count += 1 }
  }

  expect best_count >= 95
}

// A banner, and then a row of small spots that it covers.
fn under_a_banner(count: Size, priority: Int) -> List<Spot> {
  var spots: List<Spot> = [incumbent(span(count, 0, count * 10, priority))]
  for point in 0..count { spots.push(span(point, point * 10, point * 10 + 5)) }
  spots
}

test "a label that's in the way of thousands doesn't make the work quadratic" {
  spots = under_a_banner(50_000, priority: 1_000_000)
  expect improve(Collisions.of(spots)) == [spots[0]]
}

test "such a label still gives way to those that are worth more" {
  spots = under_a_banner(50_000, priority: 5)
  expect improve(Collisions.of(spots)) == spots[1..]
}
