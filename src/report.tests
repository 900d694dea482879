import random
import ./old_module { Offer, Position, Proposal }
import ./samples { Sketch, branch, rect, sketched_map, street_with_malls, strip, town, with_short }
import ./store_map { Point }

test "a label steps aside for a neighbor that has no other place" {
  report = Report.of(strip())
  expect report.labels.map(label => label.position) == [:left, :left]
  expect report.old_score == Score { labels_shown: 1, total_priority: 5 }
  expect report.new_score == Score { labels_shown: 2, total_priority: 7 }
  expect report.gained == [1] and report.lost == [] and report.omitted == []
}

test "gained and lost are listed in the order of the input" {
  // In each of two rows, the old module gives the room between the markers to a wide label, but
  // two narrow ones are worth more together.
  points = [5, 105].flat_map(y => [
    Point { ..branch("Narrow", 4, y, 2), text_width: 20 },
    Point { ..branch("Wide", 4, y, 3), text_width: 60 },
    Point { ..branch("Narrow", 76, y, 2), text_width: 20 },
  ])

  OldModule.place.answer_next(points.map(point => {
    left = if point.x == 4 { 10 } else { 50 }
    box = rect(left, point.y - 5, left + point.text_width, point.y + 5)
    taken: Size? = if point.name == "Wide" { 0 } else { none }
    Offer { proposals: [Proposal { position: :right, box }], taken }
  }))

  report = Report.of(StoreMap { width: 80, height: 110, points })
  expect report.gained == [0, 2, 3, 5] and report.lost == [1, 4]
  expect report.old_score == Score { labels_shown: 2, total_priority: 6 }
  expect report.new_score == Score { labels_shown: 4, total_priority: 8 }
}

test "a map may have no points" {
  report = Report.of(StoreMap { width: 1, height: 1, points: [] })
  expect report.labels == [] and report.new_score == Score { labels_shown: 0, total_priority: 0 }
}

test "the search passes its checks, and the comparison adds up" (sketches: List<Sketch>) {
  map = sketched_map(sketches)
  report = Report.of(map)
  priority = report.gained.sum(point => Int(map.points[point].priority))
    - report.lost.sum(point => Int(map.points[point].priority))
  expect report.new_score.total_priority == report.old_score.total_priority + priority
  expect report.labels.size == report.old_score.labels_shown + report.gained.size - report.lost.size
}

test "one important label takes the room of a minor one, which is told why" {
  // The only room is between the markers.
  map = StoreMap {
    width: 70,
    height: 10,
    points: [branch("Kiosk", 5, 5, 1), branch("Flagship", 65, 5, 5)],
  }

  report = Report.of(map)
  expect report.labels.map(label => label.name) == ["Flagship"]
  expect json.encode(report).contains(`{"position":"bottom_left","by":{"kind":"edge"}}`)
  expect json.encode(report)
    .contains(`{"position":"right","by":{"kind":"label","point":1,"name":"Flagship"}}`)
}

test "a shortened label is gained, and is blamed by its full name" {
  // Neither full name fits between the markers, and only one short name does.
  points = [with_short(branch("Kiosk", 5, 5, 1), 20), with_short(branch("Mall", 45, 5, 5), 20)]
  report = Report.of(StoreMap { width: 50, height: 10, points })
  expect report.labels
    == [Label { point: 1, name: "M", position: :left, box: rect(19, 0, 39, 10), is_short: true }]
  expect report.gained == [1] and report.new_score == Score { labels_shown: 1, total_priority: 5 }
  expect report.omitted[0].blocked.size == 16
  expect json.encode(report.omitted[0].blocked[12])
    == `{"position":"right","by":{"kind":"label","point":1,"name":"Mall"},"is_short":true}`
}

// Whether the box is on the map, and covers no marker and no other point's label.
fn is_free_for(point: Size, proposal: Proposal, map: StoreMap, labels: [Label]) -> Bool {
  box = proposal.box
  map.frame().contains(box)
    and not map.points.any(other => other.marker().overlaps(box))
    and not labels.any(label => label.point != point and label.box.overlaps(box))
}

fn expect_first_free_boxes(map: StoreMap) {
  labels = Report.of(map).labels
  for point, offer in OldModule.place(map) {
    free = offer.proposals.filter(proposal => is_free_for(point, proposal, map, labels))
    full = free.filter(proposal => not proposal.is_short)
    left = if full.is_empty() { free } else { full }
    wanted = map.points[point].preferred_position
    first_free = left.first_where(proposal => proposal.position == wanted) else left.first()
    label = labels.first_where(each => each.point == point)
    expect label?.position == first_free?.position and label?.is_short == first_free?.is_short
  }
}

test "each label has its most preferred free box" (sketches: List<Sketch>) {
  expect_first_free_boxes(sketched_map(sketches))
}

test "each label has its most preferred free box in a town, and where boxes are left out" {
  var rng = random.new(1)
  town = List.filled_by(60, _ => branch("Town", rng.below(400), rng.below(200), rng.below(10)))
  positions: List<Position> = each([], copy Position.all[..])
  mall = List.filled_by(each(0, 200), priority => branch("Mall", 200, 100, priority))
  points = (town + mall).map(point => Point { ..point, preferred_position: rng.choice(positions) })
  expect_first_free_boxes(StoreMap { width: 400, height: 200, points })
}

test "each of the eight positions can be asked for" {
  preferred_position = each(Position.all)
  points = [Point { ..branch("Soho", 100, 50), preferred_position }]
  report = Report.of(StoreMap { width: 200, height: 100, points })
  expect report.labels.map(label => label.position) == [preferred_position]
}

test "a name that fits elsewhere isn't shortened to get its preferred position" {
  points = [Point { ..with_short(branch("Soho", 30, 50), 10), preferred_position: :left }]
  report = Report.of(StoreMap { width: 200, height: 100, points })
  expect report.labels
    == [Label { point: 0, name: "Soho", position: :top_right, box: rect(36, 34, 76, 44) }]
}

test "where two preferred boxes collide, one wins and the other takes its first free box" {
  points = [
    Point { ..branch("West", 100, 50), preferred_position: :bottom_right },
    Point { ..branch("East", 160, 50), preferred_position: :bottom_left },
  ]

  positions =
    Report.of(StoreMap { width: 300, height: 100, points }).labels.map(label => label.position)
  expect positions == [:bottom_right, :top_right] or positions == [:top_right, :bottom_left]
}

test "preferences leave a solved map's report as it was, but for where the labels are" (
  sketches: List<Sketch>,
) {
  map = sketched_map(sketches)
  (report, before) = (Report.of(map), Report.of(map.without_preferences()))
  expect report.old_score == before.old_score and report.search == before.search
  if before.search.is_best_possible {
    expect report.new_score == before.new_score
      and report.gained == before.gained
      and report.lost == before.lost
      and report.shortened?.size == before.shortened?.size
  }
}

// The lost points that have a full box with just one label in it, gained and of no higher priority.
fn able_to_take_back(map: StoreMap, report: Report) -> List<Size> {
  offers = OldModule.place(map)
  report.lost.filter(point => offers[point].proposals.any(proposal => {
    not proposal.is_short and report.gained.any(gained => {
      map.points[gained].priority <= map.points[point].priority
        and is_free_for(gained, proposal, map, report.labels)
    })
  }))
}

test "no name is lost for nothing, and preferences don't change that" {
  map = town(each(0..45), count: each(8, 60))
  indifferent_map = map.without_preferences()
  before = Report.of(indifferent_map)
  expect able_to_take_back(indifferent_map, before) == []
  expect able_to_take_back(map, Report.of(map)).all(point => before.lost.has(point))
}

// The omitted points that would have room once one label moved to another box for the same text.
fn awaiting_a_move_over(map: StoreMap) -> List<Size> {
  Report { labels, omitted, .. } = Report.of(map)
  offers = OldModule.place(map)
  omitted.map(omission => omission.point).filter(point => offers[point].proposals.any(wanted => {
    label = labels.first_where(each => each.box.overlaps(wanted.box)) else return false
    is_free_for(label.point, wanted, map, labels) and offers[label.point].proposals.any(other => {
      other.is_short == label.is_short
        and not other.box.overlaps(wanted.box)
        and is_free_for(label.point, other, map, labels)
    })
  }))
}

test "no name is omitted where one label need only move over, however crowded the map" {
  seed = each(0..36)
  expect awaiting_a_move_over(town(seed, count: 60)) == []
  expect awaiting_a_move_over(street_with_malls(seed)) == []
}
