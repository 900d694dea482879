import random
import ./samples { rect }

// Mostly small, with a few that are very long, on both sides of zero.
fn random_rect(edit rng: random.Rng) -> Rect {
  left = rng.between(-100, 100)
  top = rng.between(-100, 100)
  width = 1 + rng.below(if rng.chance(0.05) { 500 } else { 20 })
  rect(left, top, left + width, top + 1 + rng.below(20))
}

test "it finds just what a look at every rectangle would" (seed: u64, count: u8) {
  var rng = random.new(seed)
  rects = List.filled_by(count, _ => random_rect(edit rng))
  index = RectIndex.of(rects)
  for _ in 0..20 {
    area = random_rect(edit rng)
    expected = List<Size>.filled_by(count, id => id).filter(id => rects[id].overlaps(area))
    expect index.overlaps(area).sorted() == expected
    expect index.count_overlaps(area, end: 100, limit: 3) == min(expected.count(id => id < 100), 3)
    end = rng.below(Int(count) + 1)
    expect index.count_overlaps(area, end, limit: count) == expected.count(id => id < end)
    expect match index.find_overlap(area) {
      some(id) => expected.has(id)
      none => expected.is_empty()
    }
  }
}

test "a rectangle can be ignored, but its twin is still found" {
  square = rect(0, 0, 10, 10)
  expect RectIndex.of([square]).find_overlap(square, ignored: 0) is none
  expect RectIndex.of([square, square]).find_overlap(square, ignored: 0) == 1
}

test "counting in a heap doesn't look at every rectangle that's too late to count" {
  // Each is wider than the last, which puts it earlier in the index.
  rects = List.filled_by(100_000, id => rect(100_000 - id, 0, 100_001, 10))
  index = RectIndex.of(rects)
  for id, area in rects {
    expect index.count_overlaps(area, end: id, limit: 3) == min(id, 3)
  }
}
