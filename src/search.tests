import random
import ./old_module { OldModule, Position, Proposal }
import ./rect { Rect }
import ./samples { Sketch, branch, sketched_map, with_short }
import ./store_map { Point }

// Tries every choice for every point, and returns the best (total priority, labels shown, labels
// shown in full).
fn best_score(map: StoreMap, offers: [Offer], point: Size, taken: [Rect]) -> (Int, Int, Int) {
  if point == offers.size { return (0, 0, 0) }
  var best = best_score(map, offers, point + 1, taken)
  for Proposal { box, is_short, .. } in offers[point].proposals {
    if not map.frame().contains(box) or taken.any(other => other.overlaps(box)) { continue }
    (priority, count, in_full) = best_score(map, offers, point + 1, taken + [box])
    score =
      (priority + map.points[point].priority, count + 1, in_full + if is_short { 0 } else { 1 })
    if score > best { best = score }
  }

  best
}

fn score_of(choices: [Size?], map: StoreMap, offers: [Offer]) -> (Int, Int, Int) {
  var priority = 0, count = 0, in_full = 0
  for point, choice in choices {
    index = choice else continue
    priority += map.points[point].priority
    count += 1
    if not offers[point].proposals[index].is_short { in_full += 1 }
  }

  (priority, count, in_full)
}

type FewSketches = List<Sketch> where it.size <= 6

test "a small map gets the best layout that there is" (sketches: FewSketches) {
  map = sketched_map(sketches)
  offers = OldModule.place(map)
  Outcome { choices, progress } = choose(map, offers)
  expect progress.is_best_possible
  expect score_of(choices, map, offers)
    == best_score(map, offers, 0, map.points.map(point => point.marker()))
}

test "with hundreds of branches at one address, the most important are shown" {
  map = StoreMap {
    width: 200,
    height: 100,
    points: List.filled_by(200, point => branch("Mall", 100, 50, point)),
  }

  Outcome { choices, progress } = choose(map, OldModule.place(map))

  // Three labels fit on each side.
  expect choices[..194].all(choice => choice is none)
    and choices[194..].all(choice => choice is not none)

  // It can't be sure of that, having left spots out.
  expect not progress.is_best_possible
}

test "a tangle that's too large to finish isn't called the best possible" {
  var rng = random.new(1)
  points = List.filled_by(200, _ => branch("Branch", rng.below(500), rng.below(400), rng.below(10)))
  map = StoreMap { width: 500, height: 400, points }
  progress = choose(map, OldModule.place(map)).progress
  expect progress.solved_tangles < progress.tangles and not progress.is_best_possible
}

test "one unsolved tangle is enough for doubt, however many others are solved" {
  var rng = random.new(1)
  city = List.filled_by(200, _ => branch("City", rng.below(500), rng.below(400), rng.below(10)))
  villages = List.filled_by(60, at => {
    branch("Village", 700 + at / 6 * 200 + rng.below(60), 100 + rng.below(30), rng.below(10))
  })

  map = StoreMap { width: 2800, height: 400, points: city + villages }
  offers = OldModule.place(map)
  spots = collisions.usable_spots(map, offers, offers.map(offer => offer.taken))
  expect collisions.without_long_shots(spots, max_better_rivals) == spots

  progress = choose(map, offers).progress
  expect 0 < progress.solved_tangles < progress.tangles and not progress.is_best_possible
}

// These short names add many boxes and no room, since they're as large as the full ones.
test "short names never make a crowd worse, though it's too large to solve" {
  var rng = random.new(u64(each(0..10)))
  points = List.filled_by(150, _ => branch("Street", rng.below(600), 50, rng.below(10)))
  full_map = StoreMap { width: 600, height: 100, points }
  map = StoreMap { ..full_map, points: points.map(point => with_short(point, 40, 10)) }
  (full_offers, offers) = (OldModule.place(full_map), OldModule.place(map))
  expect map.without_short_names() == full_map and without_short_boxes(offers) == full_offers

  Outcome { choices, progress } = choose(map, offers)
  expect not progress.is_best_possible
  expect score_of(choices, map, offers)
    >= score_of(choose(full_map, full_offers).choices, full_map, full_offers)
}

test "short names make room along a packed street, where all have the same priority" {
  var rng = random.new(1)
  points = List.filled_by(600, _ => with_short(branch("Street", rng.below(400), 50), 20))
  map = StoreMap { width: 400, height: 100, points }

  // The two sides have room for 20 full names, or 40 short ones.
  expect choose(map, OldModule.place(map)).choices.count(choice => choice is not none) >= 36
}

test "preferences never make a crowd worse, nor do short names once there are preferences" {
  var rng = random.new(u64(each(0..5)))
  points = List.filled_by(150, _ => Point {
    ..with_short(branch("Street", rng.below(600), 50, rng.below(10)), 35 + rng.below(10)),
    preferred_position: rng.choice(Position.all),
  })

  map = StoreMap { width: 600, height: 100, points }
  offers = OldModule.place(map)
  Outcome { choices, progress } = choose(map, offers)
  expect not progress.is_best_possible
  for other in [map.without_preferences(), map.without_short_names()] {
    other_offers = OldModule.place(other)
    expect score_of(choices, map, offers)
      >= score_of(choose(other, other_offers).choices, other, other_offers)
  }
}

// A point of a map that's one unit high, with what the old module offers it.
data Entry { point: Point, offer: Offer }

// A point whose marker is off the map, and whose text fits any box.
fn speck(name: Str, priority: Int) -> Point {
  Point { name, x: -9, y: -9, text_width: 1, text_height: 1, priority }
}

fn across(left: Int, right: Int, position: Position = :top) -> Proposal {
  Proposal { position, box: Rect { left, top: 0, right, bottom: 1 } }
}

// The old module took the first of the boxes.
fn shown(point: Point, proposals: [Proposal]) -> Entry {
  Entry { point, offer: Offer { proposals, taken: 0 } }
}

fn omitted(point: Point, proposal: Proposal) -> Entry {
  Entry { point, offer: Offer { proposals: [proposal], taken: none } }
}

// Kiosk only has a box for its short name.
fn kiosk(left: Int, right: Int) -> Entry {
  omitted(with_short(speck("Kiosk", 1), 1, 1), Proposal { ..across(left, right), is_short: true })
}

fn preferring_right(point: Point) -> Point { Point { ..point, preferred_position: :right } }

// The stalls keep Cafe's box out of the search. It's only free once both Post and Bank have gone to
// the right, as they prefer.
fn crowded_cafe(width: Int, others: [Entry]) -> (StoreMap, List<Offer>) {
  entries = [
    shown(preferring_right(speck("Bank", 9)), [across(20, 30), across(40, 50, :right)]),
    shown(preferring_right(speck("Post", 9)), [across(16, 20), across(32, 36, :right)]),
    omitted(speck("Cafe", 5), across(12, 25)),
  ]
    + others
    + [shown(speck("Flagship", 1000), [across(0, 10)])]
    + List.filled(max_better_rivals, omitted(speck("Stall", 6), across(5, 15)))

  points = entries.map(entry => entry.point)
  (StoreMap { width, height: 1, points }, entries.map(entry => entry.offer))
}

// The name and position of each label that's chosen.
fn labels_chosen(map: StoreMap, offers: [Offer]) -> Text {
  var labels = List<Text>()
  for point, choice in choose(map, offers).choices {
    index = choice else continue
    labels.push("{map.points[point].name} {offers[point].proposals[index].position.name}")
  }

  labels.join(", ")
}

test "a short name doesn't take the place of a better label that preferences made room for" {
  // Kiosk's short name would go where Bank prefers to be.
  (map, offers) = crowded_cafe(width: 50, others: [kiosk(40, 50)])
  expect labels_chosen(map.without_preferences(), offers)
    == "Bank top, Post top, Kiosk top, Flagship top"

  with_cafe = "Bank right, Post right, Cafe top, Flagship top"
  expect labels_chosen(map.without_short_names(), without_short_boxes(offers)) == with_cafe
  expect labels_chosen(map, offers) == with_cafe
}

test "a name that preferences make room for doesn't cost a short one at the other end of the map" {
  // Far from Cafe, Kiosk needs both Shop and Deli to move.
  others = [
    kiosk(100, 120),
    shown(speck("Shop", 9), [across(100, 110), across(120, 130, :right)]),
    shown(speck("Deli", 9), [across(110, 120), across(130, 140, :right)]),
  ]

  (map, offers) = crowded_cafe(width: 140, others)
  expect labels_chosen(map.without_preferences(), offers)
    == "Bank top, Post top, Kiosk top, Shop right, Deli right, Flagship top"
  expect labels_chosen(map, offers)
    == "Bank right, Post right, Cafe top, Kiosk top, Shop right, Deli right, Flagship top"
}
