import random
import ./old_module { OldModule, Position, Proposal }
import ./rect { Rect }
import ./samples { Sketch, branch, sketched_map, with_short }
import ./store_map { Point }

// Tries every choice for every point, and returns the best (total priority, labels shown, labels
// shown in full).
fn best_score(map: StoreMap, offers: [Offer], point: Size, taken: [Rect]) -> (Int, Int, Int) {
  if point == offers.size { return (0, 0, 0) }
  var best = best_score(map, offers, point + 1, taken)
  for Proposal { box, is_short, .. } in offers[point].proposals {
    if not map.frame().contains(box) or taken.any(other => other.overlaps(box)) { continue }
    (priority, count, in_full) = best_score(map, offers, point + 1, taken + [box])
    score =
      (priority + map.points[point].priority, count + 1, in_full + if is_short { 0 } else { 1 })
    if score > best { best = score }
  }

  best
}

fn score_of(choices: [Size?], map: StoreMap, offers: [Offer]) -> (Int, Int, Int) {
  var priority = 0, count = 0, in_full = 0
  for point, choice in choices {
    index = choice else continue
    priority += map.points[point].priority
    count += 1
    if not offers[point].proposals[index].is_short { in_full += 1 }
  }

  (priority, count, in_full)
}

type FewSketches = List<Sketch> where it.size <= 6

test "a small map gets the best layout that there is" (sketches: FewSketches) {
  map = sketched_map(sketches)
  offers = OldModule.place(map)
  Outcome { choices, progress } = choose(map, offers)
  expect progress.is_best_possible
  expect score_of(choices, map, offers)
    == best_score(map, offers, 0, map.points.map(point => point.marker()))
}

test "with hundreds of branches at one address, the most important are shown" {
  map = StoreMap {
    width: 200,
    height: 100,
    points: List.filled_by(200, point => branch("Mall", 100, 50, point)),
  }

  Outcome { choices, progress } = choose(map, OldModule.place(map))

  // Three labels fit on each side.
  expect choices[..194].all(choice => choice is none)
    and choices[194..].all(choice => choice is not none)

  // It can't be sure of that, having left spots out.
  expect not progress.is_best_possible
}

test "a tangle that's too large to finish isn't called the best possible" {
  var rng = random.new(1)
  points = List.filled_by(200, _ => branch("Branch", rng.below(500), rng.below(400), rng.below(10)))
  map = StoreMap { width: 500, height: 400, points }
  progress = choose(map, OldModule.place(map)).progress
  expect progress.solved_tangles < progress.tangles and not progress.is_best_possible
}

test "one unsolved tangle is enough for doubt, however many others are solved" {
  var rng = random.new(1)
  city = List.filled_by(200, _ => branch("City", rng.below(500), rng.below(400), rng.below(10)))
  villages = List.filled_by(60, at => {
    branch("Village", 700 + at / 6 * 200 + rng.below(60), 100 + rng.below(30), rng.below(10))
  })

  map = StoreMap { width: 2800, height: 400, points: city + villages }
  offers = OldModule.place(map)
  spots = collisions.usable_spots(map, offers, offers.map(offer => offer.taken))
  expect collisions.without_long_shots(spots, max_better_rivals) == spots

  progress = choose(map, offers).progress
  expect 0 < progress.solved_tangles < progress.tangles and not progress.is_best_possible
}

// These short names add many boxes and no room, since they're as large as the full ones.
test "short names never make a crowd worse, though it's too large to solve" {
  var rng = random.new(u64(each(0..10)))
  points = List.filled_by(150, _ => branch("Street", rng.below(600), 50, rng.below(10)))
  plain = StoreMap { width: 600, height: 100, points }
  map = StoreMap { ..plain, points: points.map(point => with_short(point, 40, 10)) }
  (plain_offers, offers) = (OldModule.place(plain), OldModule.place(map))
  expect map.without_short_names() == plain and without_short_boxes(offers) == plain_offers

  Outcome { choices, progress } = choose(map, offers)
  expect not progress.is_best_possible
  expect score_of(choices, map, offers)
    >= score_of(choose(plain, plain_offers).choices, plain, plain_offers)
}

test "short names make room along a packed street, where all have the same priority" {
  var rng = random.new(1)
  points = List.filled_by(600, _ => with_short(branch("Street", rng.below(400), 50), 20))
  map = StoreMap { width: 400, height: 100, points }

  // The two sides have room for 20 full names, or 40 short ones.
  expect choose(map, OldModule.place(map)).choices.count(choice => choice is not none) >= 36
}

test "preferences never make a crowd worse, nor do short names once there are preferences" {
  var rng = random.new(u64(each(0..5)))
  points = List.filled_by(150, _ => Point {
    ..with_short(branch("Street", rng.below(600), 50, rng.below(10)), 35 + rng.below(10)),
    preferred_position: rng.choice(Position.all),
  })

  map = StoreMap { width: 600, height: 100, points }
  offers = OldModule.place(map)
  Outcome { choices, progress } = choose(map, offers)
  expect not progress.is_best_possible
  for other in [map.without_preferences(), map.without_short_names()] {
    other_offers = OldModule.place(other)
    expect score_of(choices, map, offers)
      >= score_of(choose(other, other_offers).choices, other, other_offers)
  }
}

// A point whose marker is off the map, and whose text fits any box.
fn speck(name: Str, priority: Int) -> Point {
  Point { name, x: -9, y: -9, text_width: 1, text_height: 1, priority }
}

fn across(left: Int, right: Int) -> Proposal {
  Proposal { position: :top, box: Rect { left, top: 0, right, bottom: 1 } }
}

// The old module took the first box. The second is further along, in the position `right`.
fn first_of_two(left: Int, right: Int, shift: Int) -> Offer {
  second = Proposal { ..across(left + shift, right + shift), position: :right }
  Offer { proposals: [across(left, right), second], taken: 0 }
}

test "a short name doesn't take the place of a better label that preferences made room for" {
  // The stalls keep Cafe's box out of the search. It's only free once both Post and Bank have moved
  // to the right, which is where Kiosk's short name would go.
  points = [
    Point { ..speck("Bank", 9), preferred_position: :right },
    Point { ..speck("Post", 9), preferred_position: :right },
    speck("Cafe", 5),
    with_short(speck("Kiosk", 1), 1, 1),
    speck("Flagship", 1000),
  ] + List.filled(max_better_rivals, speck("Stall", 6))

  offers = [
    first_of_two(20, 30, shift: 20),
    first_of_two(16, 20, shift: 16),
    Offer { proposals: [across(12, 25)], taken: none },
    Offer { proposals: [Proposal { ..across(40, 50), is_short: true }], taken: none },
    Offer { proposals: [across(0, 10)], taken: 0 },
  ] + List.filled(max_better_rivals, Offer { proposals: [across(5, 15)], taken: none })

  map = StoreMap { width: 50, height: 1, points }
  expect choose(map.without_preferences(), offers).choices[..5] == [0, 0, none, 0, 0]
  expect choose(map.without_short_names(), without_short_boxes(offers)).choices[..5]
    == [1, 1, 0, none, 0]
  expect choose(map, offers).choices[..5] == [1, 1, 0, none, 0]
}

test "a name that preferences make room for doesn't cost a short one at the other end of the map" {
  // As above, Cafe needs both Post and Bank to move. Far away, Kiosk needs Shop and Deli to.
  points = [
    Point { ..speck("Bank", 9), preferred_position: :right },
    Point { ..speck("Post", 9), preferred_position: :right },
    speck("Cafe", 5),
    with_short(speck("Kiosk", 1), 1, 1),
    speck("Shop", 9),
    speck("Deli", 9),
    speck("Flagship", 1000),
  ] + List.filled(max_better_rivals, speck("Stall", 6))

  offers = [
    first_of_two(20, 30, shift: 20),
    first_of_two(16, 20, shift: 16),
    Offer { proposals: [across(12, 25)], taken: none },
    Offer { proposals: [Proposal { ..across(100, 120), is_short: true }], taken: none },
    first_of_two(100, 110, shift: 20),
    first_of_two(110, 120, shift: 20),
    Offer { proposals: [across(0, 10)], taken: 0 },
  ] + List.filled(max_better_rivals, Offer { proposals: [across(5, 15)], taken: none })

  map = StoreMap { width: 140, height: 1, points }
  expect choose(map.without_preferences(), offers).choices[..6] == [0, 0, none, 0, 1, 1]
  expect choose(map, offers).choices[..6] == [1, 1, 0, 0, 1, 1]
}
