import random

// These tests call the real Python.
import ./samples { Sketch, branch, rect, sketched_map, with_short }
import ./store_map { Point }

test "eight boxes are proposed, the corners first" {
  offers = OldModule.place(StoreMap { width: 200, height: 100, points: [branch("Soho", 100, 50)] })
  expect offers.size == 1 and offers[0].taken == 0
  expect offers[0].proposals == [
    Proposal { position: :top_right, box: rect(106, 34, 146, 44) },
    Proposal { position: :top_left, box: rect(54, 34, 94, 44) },
    Proposal { position: :bottom_right, box: rect(106, 56, 146, 66) },
    Proposal { position: :bottom_left, box: rect(54, 56, 94, 66) },
    Proposal { position: :right, box: rect(106, 45, 146, 55) },
    Proposal { position: :left, box: rect(54, 45, 94, 55) },
    Proposal { position: :top, box: rect(80, 34, 120, 44) },
    Proposal { position: :bottom, box: rect(80, 56, 120, 66) },
  ]
}

test "a short name's boxes follow the full ones, and are those of a point with its size" {
  soho = Point { ..branch("Soho", 100, 50), marker_radius: 7 }
  points = [with_short(soho, 15, 24), soho, Point { ..soho, text_width: 15, text_height: 24 }]
  [both, full, resized] = OldModule.place(StoreMap { width: 200, height: 100, points })
    else panic("there are three points")
  expect both.proposals
    == full.proposals + resized.proposals.map(proposal => Proposal { ..proposal, is_short: true })
}

test "preferences make no difference to the old module's answer" (sketches: List<Sketch>) {
  indifferent = sketches.map(sketch => Sketch { ..sketch, preferred_position: none })
  expect OldModule.place(sketched_map(sketches)) == OldModule.place(sketched_map(indifferent))
}

// First fit with no grid, and with full names only.
fn plain_first_fit(map: StoreMap, offers: [Offer]) -> List<Size?> {
  var taken = map.points.map(point => point.marker())
  var choices = List<Size?>.filled(map.points.size, none)
  for point in List.filled_by(map.points.size, i => i).sorted_by(i => -map.points[i].priority) {
    choices[point] = offers[point].proposals.find_where(proposal => {
      not proposal.is_short
        and map.frame().contains(proposal.box)
        and not taken.any(box => box.overlaps(proposal.box))
    })

    if choices[point] is some(choice) { taken.push(offers[point].proposals[choice].box) }
  }

  choices
}

test "each label takes its first free box, in order of priority" (sketches: List<Sketch>) {
  map = sketched_map(sketches)
  offers = OldModule.place(map)
  expect offers.map(offer => offer.taken) == plain_first_fit(map, offers)
}

test "a label or a marker that's too large for the finest grid still gets in the way" {
  banner = Point { name: "Banner", x: 0, y: 9000, text_width: 8000, text_height: 8000, priority: 2 }
  lake = Point { ..branch("Lake", 15_000, 5000), marker_radius: 3000 }
  points = [banner, lake, branch("Island", 15_000, 5000), branch("Below", 500, 9002)]
  map = StoreMap { width: 20_000, height: 10_000, points }
  expect OldModule.place(map).map(offer => offer.taken) == [0, 0, none, 2]
}

// Mostly small, but now and then hundreds of times as large.
fn random_length(edit rng: random.Rng) -> Int {
  1 + rng.below(if rng.chance(0.7) { 4 } else { 1 << rng.below(12) })
}

test "so does a box of any size, whatever the size of the one that's tried" (seed: u64) {
  var rng = random.new(seed)
  side = 100 << rng.below(6)
  points = List.filled_by(40, _ => Point {
    ..branch("Branch", rng.below(side), rng.below(side), rng.below(3)),
    text_width: random_length(edit rng),
    text_height: random_length(edit rng),
    marker_radius: 1 + random_length(edit rng) / 16,
  })

  map = StoreMap { width: side, height: side, points }
  offers = OldModule.place(map)
  expect offers.map(offer => offer.taken) == plain_first_fit(map, offers)
}

test "so does each marker of a crowd, whatever its shape" (seed: u64) {
  var rng = random.new(seed)
  (across, down, blur) = (rng.below(60), rng.below(60), 1 + rng.below(8))
  points = List.filled_by(150, _ => {
    along = rng.below(100)
    x = 100 + across * along / 100 + rng.below(blur)
    y = 100 + down * along / 100 + rng.below(blur)
    size = if rng.chance(0.6) { 60 } else { 1 + rng.below(4) }
    Point {
      ..branch("Crowd", x, y, rng.below(3)),
      text_width: size,
      text_height: size,
      marker_radius: 1 + rng.below(3),
    }
  })

  map = StoreMap { width: 300, height: 300, points }
  offers = OldModule.place(map)
  expect offers.map(offer => offer.taken) == plain_first_fit(map, offers)
}
