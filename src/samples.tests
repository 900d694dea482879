// Maps and rectangles for the other tests.
import random
import ./old_module { Position }
import ./rect { Rect }
import ./store_map { Point, Priority, ShortName, StoreMap }

pub fn rect(left: Int, top: Int, right: Int, bottom: Int) -> Rect {
  Rect { left, top, right, bottom }
}

// A point whose label is 40 by 10, and whose marker is 8 wide.
pub fn branch(name: Str, x: Int, y: Int, priority: Priority = 1) -> Point {
  Point { name, x, y, text_width: 40, text_height: 10, priority }
}

// The same point, with its initial for a short name.
pub fn with_short(point: Point, text_width: Int, text_height: Int = 10) -> Point {
  Point { ..point, short: ShortName { name: point.name[..1], text_width, text_height } }
}

type Small = Int where 0 <= it <= 15

// Generated points are close together and on a coarse grid, so that they often collide, touch or
// tie.
pub data Sketch {
  column: Small,
  row: Small,
  letters: Small,
  priority: Small,
  short: ShortSketch?,
  preferred_position: Position?,
}

// It may be wider or taller than the full name.
pub data ShortSketch { letters: Small, has_two_lines: Bool }

pub fn sketched_map(sketches: [Sketch]) -> StoreMap {
  var points = List<Point>()
  for index, sketch in sketches {
    points.push(Point {
      name: "point {index}",
      x: sketch.column * 8,
      y: sketch.row * 4,
      text_width: 12 + sketch.letters * 2,
      text_height: 8,
      priority: sketch.priority,
      marker_radius: 2,
      short: sketch.short.map(short => ShortName {
        name: "p{index}",
        text_width: 2 + short.letters * 2,
        text_height: if short.has_two_lines { 16 } else { 8 },
      }),
      preferred_position: sketch.preferred_position,
    })
  }

  StoreMap { width: 112, height: 56, points }
}

// A crowd whose priorities often tie. By the seed, none, a few or all of its points have short
// names, and the same goes for preferences.
pub fn town(seed: Int, count: Size) -> StoreMap {
  var rng = random.new(u64(seed))
  shares = [0.0, 0.1, 1.0]
  (short_share, preferring_share) = (shares[seed % 3], shares[seed / 3 % 3])
  (width, height) = (60 + count * 3, 30 + rng.below(120))
  points = List.filled_by(count, _ => {
    var point = branch("Town", rng.below(width), rng.below(height), 1 + rng.below(2))
    point.text_width = rng.between(20, 60)
    if rng.chance(short_share) { point = with_short(point, rng.between(10, 40)) }
    if rng.chance(preferring_share) { point.preferred_position = rng.choice(Position.all) }
    point
  })

  StoreMap { width, height, points }
}

// The points of a town, along a street with two malls. Each mall's small sign hides its 100 wide
// stalls, which still keep the boxes around them out of the search.
pub fn street_with_malls(seed: Int) -> StoreMap {
  var rng = random.new(u64(seed) + 1000)
  var points =
    town(seed, count: 16).points.map(point => Point { ..point, x: rng.below(600), y: 16 })
  for x in [0, 600] {
    points.push(Point { ..branch("Mall", x, 16, 1000), text_width: 5 })
    points.grow_by(100, Point { ..branch("Stall", x, 16, 3), text_width: 200 })
  }

  StoreMap { width: 600, height: 20, points }
}

// A strip that only has room beside the markers. First fit puts Flagship's label on its right,
// which is the only place for Kiosk's.
pub fn strip() -> StoreMap {
  StoreMap {
    width: 130,
    height: 10,
    points: [branch("Flagship", 50, 5, 5), branch("Kiosk", 110, 5, 2)],
  }
}
