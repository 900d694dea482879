// Where the labels go, and the check that every layout has to pass, old or new.
import json { Json }
import ./old_module { Position, Proposal }
import ./rect { Rect }
import ./rect_index { RectIndex }
import ./store_map { Point, StoreMap }

// Here and elsewhere, `point` is an index into the map's points.
pub data Label { point: Size, name: Text, position: Position, box: Rect, is_short: Bool = false }
pub Label is Json { omits_defaults = true }

pub data Layout { labels: List<Label>, omitted: List<Size> }

// These state the rules afresh, and share no geometry with the code that checks them.
pub spec fn are_apart(a: Rect, b: Rect) -> Bool {
  a.right <= b.left or b.right <= a.left or a.bottom <= b.top or b.bottom <= a.top
}

pub spec fn clears_marker(box: Rect, point: Point) -> Bool {
  box.right <= point.x - point.marker_radius
    or box.left >= point.x + point.marker_radius
    or box.bottom <= point.y - point.marker_radius
    or box.top >= point.y + point.marker_radius
}

pub spec fn is_on_map(box: Rect, map: StoreMap) -> Bool {
  box.left >= 0 and box.top >= 0 and box.right <= map.width and box.bottom <= map.height
}

pub spec fn fits_text(box: Rect, point: Point, is_short: Bool) -> Bool {
  if is_short {
    point.short is some(short)
      and box.right - box.left >= short.text_width
      and box.bottom - box.top >= short.text_height
  } else {
    box.right - box.left >= point.text_width and box.bottom - box.top >= point.text_height
  }
}

// A shortened label has its point's short name, and any other has the full one.
pub spec fn is_named_for(label: Label, point: Point) -> Bool {
  if label.is_short and point.short is some(short) {
    label.name == short.name
  } else {
    label.name == point.name
  }
}

pub spec fn proposal_of(label: Label) -> Proposal {
  Proposal { position: label.position, box: label.box, is_short: label.is_short }
}

pub spec fn is_legible(labels: [Label], map: StoreMap) -> Bool {
  every at, label in labels {
    label.point < map.points.size
      and fits_text(label.box, map.points[label.point], label.is_short)
      and is_on_map(label.box, map)
      and (every point in map.points { clears_marker(label.box, point) })
      and (every other in 0..labels.size { other == at or are_apart(label.box, labels[other].box) })
  }
}

pub table Fault | text: Str {
  too_small     | "is too small for its text"
  crosses_edge  | "crosses the map's edge"
  covers_marker | "covers a marker"
  covers_label  | "covers another label"
}

pub data BadLabel { point: Size, fault: Fault }

// The same rules, for the proposal that each point gets.
pub spec fn are_legible(proposals: [Proposal?], map: StoreMap) -> Bool {
  proposals.size == map.points.size and every point, proposal in proposals {
    if proposal is some(Proposal { box, is_short, .. }) {
      fits_text(box, map.points[point], is_short)
        and is_on_map(box, map)
        and (every each in map.points { clears_marker(box, each) })
        and every other, given in proposals {
          if other != point and given is some(taken) { are_apart(box, taken.box) }
        }
    }
  }
}

// Makes a layout from the proposal that each point gets, and fails unless it's legible.
pub fn Layout.checked(map: StoreMap, proposals: [Proposal?]) -> Layout {
  require proposals.size == map.points.size
  claim succeeds == are_legible(proposals, map)
  claim if succeeds {
    is_legible(result.labels, map) and follows(result, map, proposals) and is_in_order(result)
  }

  claim if succeeds {
    result.labels.size == proposals.count(proposal => proposal is not none)
      and result.labels.count(label => label.is_short)
        == proposals.count(proposal => proposal?.is_short == true)
  }

  claim if succeeds {
    priority_shown(result.labels, map) == priority_placed(proposals, map, proposals.size)
  }

  layout = sort_out(map, proposals)
  check(layout.labels, map)
  layout
}

pub spec fn is_ascending(points: [Size]) -> Bool {
  every later in 0..points.size {
    every earlier in 0..later { points[earlier] < points[later] }
  }
}

pub spec fn is_shown(point: Int, labels: [Label]) -> Bool {
  any label in labels { label.point == point }
}

pub spec fn is_in_order(layout: Layout) -> Bool {
  is_ascending(layout.labels.map(label => label.point)) and is_ascending(layout.omitted)
}

// Each point is in one list or the other, just once, and each label is the one that was chosen.
pub spec fn follows(layout: Layout, map: StoreMap, proposals: [Proposal?]) -> Bool {
  proposals.size == map.points.size
    and layout.labels.size + layout.omitted.size == proposals.size
    and (every point, proposal in proposals {
      layout.labels.count(label => label.point == point) == (if proposal is none { 0 } else { 1 })
        and layout.omitted.count(each => each == point) == (if proposal is none { 1 } else { 0 })
    })
    and (every point in layout.omitted { point < proposals.size })
    and (every label in layout.labels {
      label.point < proposals.size
        and is_named_for(label, map.points[label.point])
        and proposals[label.point] == proposal_of(label)
    })
}

fn sort_out(map: StoreMap, proposals: [Proposal?]) -> Layout {
  require proposals.size == map.points.size
  claim follows(result, map, proposals) and is_in_order(result)
  claim result.labels.size == proposals.count(proposal => proposal is not none)
  claim result.labels.count(label => label.is_short)
    == proposals.count(proposal => proposal?.is_short == true)
  claim priority_shown(result.labels, map) == priority_placed(proposals, map, proposals.size)

  var labels = List<Label>(), omitted = List<Size>()
  for point, proposal in proposals {
    invariant every other, given in proposals {
      labels.count(label => label.point == other)
          == (if other < point and given is not none { 1 } else { 0 })
        and omitted.count(each => each == other)
          == (if other < point and given is none { 1 } else { 0 })
    }

    if proposal is some(Proposal { position, box, is_short }) {
      name = map.points[point].name_shown(is_short)
      labels.push(Label { point, name, position, box, is_short })
    } else {
      omitted.push(point)
    }
  }

  Layout { labels, omitted }
}

fn check(labels: [Label], map: StoreMap) {
  require every label in labels { label.point < map.points.size }
  claim succeeds == is_legible(labels, map)

  markers = map.markers()
  boxes = RectIndex.of(labels.map(label => label.box))
  for at, label in labels {
    Label { point, box, is_short, .. } = label
    if not map.points[point].fits_in(box, is_short) { fail BadLabel { point, fault: :too_small } }
    if not map.frame().contains(box) { fail BadLabel { point, fault: :crosses_edge } }
    if markers.find_overlap(box) is not none { fail BadLabel { point, fault: :covers_marker } }
    if boxes.find_overlap(box, ignored: at) is not none {
      fail BadLabel { point, fault: :covers_label }
    }
  }
}

pub spec fn priority_of(point: Int, map: StoreMap) -> Int {
  if 0 <= point < map.points.size { map.points[point].priority } else { 0 }
}

// The total priority of the first `count` points, less those that `placed` omits. It may hold each
// point's proposal, or that proposal's index.
pub spec fn priority_placed<T>(placed: [T?], map: StoreMap, count: Int) -> Int {
  range_list(0, count)
    .sum(point => if placed.get(point) is some(some(_)) { priority_of(point, map) } else { 0 })
}

pub spec fn priority_shown(labels: [Label], map: StoreMap) -> Int {
  labels.sum(label => priority_of(label.point, map))
}

pub fn Layout.total_priority(self, map: StoreMap) -> Int {
  require every label in @labels { label.point < map.points.size }
  claim result == priority_shown(@labels, map)

  @labels.sum(label => Int(map.points[label.point].priority))
}
