import ./plain_search { best_worth, can_coexist, random_spots, span }

test "it finds the best layout, even from a poor start" {
  spots = random_spots(u64(each(0..200)))
  tangle = Collisions.of(spots)
  layout = best_layout(tangle, tangle.incumbents())
  expect can_coexist(layout) and total_worth(layout) == best_worth(spots)
}

test "no layout is worth more than the ceiling" (seed: u64) {
  spots = random_spots(seed)
  expect ceiling(Collisions.of(spots)) >= best_worth(spots)
}

// Each spot overlaps the next.
fn row(count: Size) -> Collisions {
  Collisions.of(List.filled_by(count, point => span(point, point * 10, point * 10 + 15)))
}

test "it gives up on a large tangle, unless the known layout is plainly the best" {
  tangle = row(max_spots + 1)
  every_other = tangle.spots.filter(spot => spot.point % 2 == 0)
  expect best_layout(tangle, every_other) == every_other
  expect best_layout(tangle, every_other[1..]) fails TooTangled {}
}

test "it gives up when its budget is spent" {
  var budget = 1
  expect branch(row(5), 0, edit budget) fails TooTangled {}
}
