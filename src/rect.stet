// Rectangles on the map, whose y grows downward.

// Leaves room for a point's coordinate, its marker and its label, each as large as they can be.
pub type Edge = Int where -4_000_000_000 <= it <= 4_000_000_000

// It includes its left and top edges but not the other two, so rectangles may touch.
pub data Rect { left: Edge, top: Edge, right: Edge, bottom: Edge } where left < right, top < bottom

pub fn Rect.area(self) -> i128 { i128(@right - @left) * i128(@bottom - @top) }

pub fn Rect.overlaps(self, other: Rect) -> Bool {
  @left < other.right and other.left < @right and @top < other.bottom and other.top < @bottom
}

pub fn Rect.contains(self, other: Rect) -> Bool {
  @left <= other.left and other.right <= @right and @top <= other.top and other.bottom <= @bottom
}

// The smallest rectangle that contains both.
pub fn Rect.union(self, other: Rect) -> Rect {
  Rect {
    left: min(@left, other.left),
    top: min(@top, other.top),
    right: max(@right, other.right),
    bottom: max(@bottom, other.bottom),
  }
}
