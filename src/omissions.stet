// Names what crowded out each missing label, and the full name of each shortened one.
import json { Json }
import ./layout { Label, are_apart, clears_marker, is_ascending, is_on_map }
import ./old_module { Offer, Position }
import ./rect { Rect }
import ./rect_index { RectIndex }
import ./report_spec { are_crowded_out, is_blocked }
import ./search_spec { is_usable }
import ./store_map { StoreMap }

// The name is the full one, even where a short one is shown.
pub data Owner { point: Size, name: Text }
pub type Obstacle = edge | marker(Owner) | label(Owner)
Obstacle is Json { tag = :member("kind") }

pub data Blocked { position: Position, by: Obstacle, is_short: Bool = false }
pub Blocked is Json { omits_defaults = true }

// `blocked` has an obstacle for each of the point's proposals, in order. For a shortened label,
// those are just the full ones.
pub data Omission { point: Size, name: Text, blocked: List<Blocked> }

// A point's own label is never in its way.
spec fn is_in_the_way(
  obstacle: Obstacle,
  box: Rect,
  point: Int,
  map: StoreMap,
  labels: [Label],
) -> Bool {
  match obstacle {
    :edge => not is_on_map(box, map)
    :marker(owner) => owner.point < map.points.size
      and owner.name == map.points[owner.point].name
      and not clears_marker(box, map.points[owner.point])
    :label(owner) => owner.point != point
      and owner.point < map.points.size
      and owner.name == map.points[owner.point].name
      and any label in labels { label.point == owner.point and not are_apart(box, label.box) }
  }
}

// The edge is blamed before a marker, and a marker before a label.
spec fn is_first_to_blame(obstacle: Obstacle, box: Rect, map: StoreMap) -> Bool {
  match obstacle {
    :edge => true
    :marker(_) => is_on_map(box, map)
    :label(_) => is_usable(box, map)
  }
}

pub spec fn is_explained(
  omission: Omission,
  map: StoreMap,
  offers: [Offer],
  labels: [Label],
) -> Bool {
  omission.point < map.points.size
    and omission.point < offers.size
    and omission.name == map.points[omission.point].name
    and omission.blocked.size == offers[omission.point].proposals.size
    and every at, proposal in offers[omission.point].proposals {
      omission.blocked[at].position == proposal.position
        and omission.blocked[at].is_short == proposal.is_short
        and is_in_the_way(omission.blocked[at].by, proposal.box, omission.point, map, labels)
        and is_first_to_blame(omission.blocked[at].by, proposal.box, map)
    }
}

pub fn explain(points: [Size], map: StoreMap, offers: [Offer], labels: [Label]) -> List<Omission> {
  require offers.size == map.points.size, every point in points { point < offers.size }
  require every label in labels { label.point < map.points.size }
  proved require is_ascending(labels.map(label => label.point))
  proved require are_crowded_out(points, map, offers, labels)
  claim never panics
  claim result.map(omission => omission.point) == points
  claim every omission in result { is_explained(omission, map, offers, labels) }

  markers = map.markers()
  boxes = RectIndex.of(labels.map(label => label.box))
  points.map(point => {
    blocked = offers[point].proposals.map(proposal => {
      by = find_obstacle(proposal.box, point, map, markers, labels, boxes)
        else panic("the search leaves no label out while it has room")
      Blocked { position: proposal.position, by, is_short: proposal.is_short }
    })

    Omission { point, name: map.points[point].name, blocked }
  })
}

// The edge and the markers can't move, so they're blamed before a label is.
fn find_obstacle(
  box: Rect,
  point: Size,
  map: StoreMap,
  markers: RectIndex,
  labels: [Label],
  boxes: RectIndex,
) -> Obstacle? {
  proved require markers.rects == map.points.map(each => each.marker())
  proved require boxes.rects == labels.map(label => label.box)
  proved require is_ascending(labels.map(label => label.point))
  claim if result is none { not is_blocked(box, point, map, labels) }
  claim if result is some(obstacle) {
    is_in_the_way(obstacle, box, point, map, labels) and is_first_to_blame(obstacle, box, map)
  }

  if not map.frame().contains(box) { return :edge }
  if markers.find_overlap(box) is some(other) { return :marker(Owner.of(other, map)) }

  // A shortened label may be in one of its own full boxes, but it would make way.
  var at = try boxes.find_overlap(box)
  if labels[at].point == point { at = try boxes.find_overlap(box, ignored: at) }
  :label(Owner.of(labels[at].point, map))
}

fn Owner.of(point: Size, map: StoreMap) -> Owner { Owner { point, name: map.points[point].name } }
