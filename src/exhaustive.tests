import random
import ./collisions { worth_of }
import ./plain_search { best_worth, can_coexist, random_spots, span }
import ./samples { rect }

test "it finds the best layout, even from a poor start" {
  spots = random_spots(u64(each(0..200)))
  tangle = Collisions.of(spots)
  layout = best_layout(tangle, tangle.incumbents())
  expect can_coexist(layout) and total_worth(layout) == best_worth(spots)
}

// With one spot each and very uneven priorities, the spot with the most rivals is often worth
// taking.
test "it finds the best layout where few choices are safe" {
  var rng = random.new(u64(each(0..200)))
  spots = List.filled_by(20, point => {
    (left, top) = (rng.below(40), rng.below(40))
    box = rect(left, top, left + 14, top + 14)
    Spot { point, proposal: 0, box, worth: worth_of(rng.between(1, 9).pow(2)), is_incumbent: false }
  })

  layout = best_layout(Collisions.of(spots), [])
  expect can_coexist(layout) and total_worth(layout) == best_worth(spots)
}

test "no layout is worth more than the ceiling" (seed: u64) {
  spots = random_spots(seed)
  expect ceiling(Collisions.of(spots)) >= best_worth(spots)
}

// Each spot overlaps the next.
fn row(count: Size) -> Collisions {
  Collisions.of(List.filled_by(count, point => span(point, point * 10, point * 10 + 15)))
}

test "it gives up on a large tangle, unless the known layout is plainly the best" {
  tangle = row(max_spots + 1)
  every_other = tangle.spots.filter(spot => spot.point % 2 == 0)
  expect best_layout(tangle, every_other) == every_other
  expect best_layout(tangle, every_other[1..]) fails TooTangled {}
}

test "it gives up when its budget is spent" {
  var budget = 1
  expect branch(row(5), 0, edit budget) fails TooTangled {}
}
