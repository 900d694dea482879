import ./collisions { worth_of }
import ./plain_search { can_coexist, random_spots, span }

fn second(spot: Spot) -> Spot { Spot { ..spot, proposal: 1 } }

fn preferred(spot: Spot) -> Spot { Spot { ..spot, is_preferred: true } }

fn tidy_up(spots: [Spot], edit choices: [Size?], owed: [Int] = []) {
  tidy(spots, List.filled_by(choices.size, point => owed.has(point)), edit choices)
}

test "a label's move makes room for another" {
  var choices: List<Size?> = [none, 1]
  tidy_up([span(0, 0, 10), span(1, 20, 30), second(span(1, 5, 15))], edit choices)
  expect choices == [0, 0]
}

test "room goes to an omitted label before one that's shown, and then by priority" {
  var choices: List<Size?> = [1, none, none]
  tidy_up(
    [span(0, 0, 10, 9), second(span(0, 20, 30, 9)), span(1, 0, 10, 1), span(2, 0, 10, 2)],
    edit choices,
  )
  expect choices == [1, none, 0]
}

test "a label moves to its preferred spot, unless that would shorten it" {
  (first, wanted) = (span(0, 0, 10), preferred(second(span(0, 20, 30))))
  var choices: List<Size?> = [0]
  tidy_up([first, wanted], edit choices)
  expect choices == [1]

  tidy_up([first, Spot { ..wanted, worth: worth_of(1, is_short: true) }], edit choices)
  expect choices == [0]
}

test "a preferred spot gets room before a more important label's nicer one" {
  var choices: List<Size?> = [1, 0]
  important = [span(0, 0, 10, 9), second(span(0, 20, 30, 9))]
  tidy_up(important + [span(1, 40, 50), preferred(second(span(1, 0, 10)))], edit choices)
  expect choices == [1, 1]
}

test "a preferred spot doesn't get room before an omitted label that's more important" {
  var choices: List<Size?> = [each(none, some(0)), none]
  minor = [span(0, 20, 30), preferred(second(span(0, 0, 10)))]
  tidy_up(minor + [span(1, 0, 10, 2)], edit choices)
  expect choices == [0, 0]
}

test "no label is lost, and none is left with a better spot free" (seed: u64) {
  spots = random_spots(seed)
  start = spots.filter(spot => spot.is_incumbent and spot.proposal > 0)
  var choices = List<Size?>.filled(8, none)
  for spot in start { choices[spot.point] = spot.proposal }

  tidy_up(spots, edit choices)
  layout = spots.filter(spot => choices[spot.point] == spot.proposal)
  expect can_coexist(layout) and start.all(spot => choices[spot.point] is not none)
  for spot in spots {
    if choices[spot.point] is some(chosen) and chosen <= spot.proposal { continue }
    expect not can_coexist(layout.filter(other => other.point != spot.point) + [spot])
  }
}

test "an owed name takes its room back" {
  var choices: List<Size?> = [none, 0]
  tidy_up([span(0, 0, 10), span(1, 5, 15)], edit choices, owed: [0])
  expect choices == [0, none]
}

test "but not from a label that's owed too or is worth more, nor from two" {
  lost = span(0, 0, 10)
  (spots, owed): (List<Spot>, List<Int>) = each(
    ([lost, span(1, 5, 15), span(2, 20, 30)], [0, 1]),
    ([lost, span(1, 5, 15, 2), span(2, 20, 30)], [0]),
    ([Spot { ..lost, worth: worth_of(1, is_short: true) }, span(1, 5, 15), span(2, 20, 30)], [0]),
    ([lost, span(1, 5, 15), span(2, 0, 5)], [0]),
  )

  var choices: List<Size?> = [none, 0, 0]
  tidy_up(spots, edit choices, owed)
  expect choices == [none, 0, 0]
}

test "a long row of names comes back, where each has to wait for the one before" {
  // Each even point is owed, and overlaps the odd ones on both sides.
  spots = List.filled_by(100_000, point => span(point, point * 5, point * 5 + 10))
  var choices = List<Size?>.filled_by(spots.size, point => if point % 2 == 1 { 0 } else { none })
  tidy(spots, choices.map(choice => choice is none), edit choices)
  expect spots.all(spot => (choices[spot.point] == 0) == (spot.point % 2 == 0))
}

test "a label moves over for an omitted one, even from its preferred spot" {
  var choices: List<Size?> = [none, 0]
  tidy_up([span(0, 0, 10), preferred(span(1, 5, 15, 9)), second(span(1, 10, 20, 9))], edit choices)
  expect choices == [0, 1]
}

test "but not if that would shorten it, or if the name has room as it is" {
  (wanted, in_the_way, aside) = (span(0, 0, 10), span(1, 5, 15), second(span(1, 20, 30)))
  var choices: List<Size?> = [none, 0]
  tidy_up([wanted, in_the_way, Spot { ..aside, worth: worth_of(1, is_short: true) }], edit choices)
  expect choices == [none, 0]

  tidy_up([wanted, second(span(0, 40, 50)), in_the_way, aside], edit choices)
  expect choices == [1, 0]
}

test "a label moves over for an owed name, and so keeps its own" {
  var choices: List<Size?> = [none, 0]
  tidy_up([span(0, 0, 10), span(1, 5, 15), second(span(1, 20, 30))], edit choices, owed: [0])
  expect choices == [0, 1]
}

test "a long row of labels moves over, where each has to wait for the one before" {
  // Each odd point covers the even one's only spot. Its other spot is under the odd one before it.
  spots = List
    .filled_by(50_000, pair => {
      (point, left) = (pair * 2, pair * 20)
      both: List<Spot> = [
        span(point + 1, left, left + 20),
        second(span(point + 1, left - 10, left)),
      ]
      both + [span(point, left, left + 10)]
    })
    .flat_map(three => three)

  var choices = List<Size?>.filled_by(100_000, point => if point % 2 == 1 { 0 } else { none })
  tidy_up(spots, edit choices)
  expect choices.all(choice => choice is not none)
}
