// The map to be labeled.
import json { Json }
import ./old_module { Position }
import ./rect { Rect }
import ./rect_index { RectIndex }

// These ranges are only here to keep the arithmetic exact.
pub type Coordinate = Int where -1_000_000_000 <= it <= 1_000_000_000
pub type Length = Int where 1 <= it <= 1_000_000_000
pub type Priority = Int where 0 <= it <= 1_000_000_000

pub data StoreMap { width: Length, height: Length, points: List<Point> }
StoreMap is Json

pub data Point {
  name: Text,
  x: Coordinate,
  y: Coordinate,
  text_width: Length,
  text_height: Length,
  priority: Priority = 1,
  marker_radius: Length = 4,
  short: ShortName? = none,
  preferred_position: Position? = none,
}

// What to show where the full name won't fit. It needn't be smaller.
pub data ShortName { name: Text, text_width: Length, text_height: Length }

pub fn StoreMap.frame(self) -> Rect { Rect { left: 0, top: 0, right: @width, bottom: @height } }

// A marker's id is its point's index.
pub fn StoreMap.markers(self) -> RectIndex { RectIndex.of(@points.map(point => point.marker())) }

pub fn StoreMap.has_short_names(self) -> Bool { @points.any(point => point.short is not none) }

pub fn StoreMap.without_short_names(self) -> StoreMap {
  StoreMap {
    width: @width,
    height: @height,
    points: @points.map(point => Point { ..point, short: none }),
  }
}

pub fn StoreMap.has_preferences(self) -> Bool {
  @points.any(point => point.preferred_position is not none)
}

pub fn StoreMap.without_preferences(self) -> StoreMap {
  StoreMap {
    width: @width,
    height: @height,
    points: @points.map(point => Point { ..point, preferred_position: none }),
  }
}

// The square around the point's marker, whatever shape is drawn there.
pub fn Point.marker(self) -> Rect {
  Rect {
    left: @x - @marker_radius,
    top: @y - @marker_radius,
    right: @x + @marker_radius,
    bottom: @y + @marker_radius,
  }
}

pub fn Point.name_shown(self, is_short: Bool) -> Str {
  if is_short and @short is some(short) { short.name } else { @name }
}

// Whether the box is large enough for the point's full or short name. No box fits a short name that
// the point doesn't have.
pub fn Point.fits_in(self, box: Rect, is_short: Bool) -> Bool {
  (width, height) = (box.right - box.left, box.bottom - box.top)
  if not is_short { return width >= @text_width and height >= @text_height }
  @short is some(short) and width >= short.text_width and height >= short.text_height
}
