import ./samples { branch, rect, with_short }

// The markers span 46 to 54 and 146 to 154 across, and 46 to 54 down.
fn two_branches() -> StoreMap {
  StoreMap {
    width: 200,
    height: 100,
    points: [branch("West", 50, 50, 3), branch("East", 150, 50, 4)],
  }
}

fn at(left: Int, top: Int) -> Proposal? {
  Proposal { position: :top, box: rect(left, top, left + 40, top + 10) }
}

test "each point is placed or omitted, and only what's placed counts" {
  layout = Layout.checked(two_branches(), [none, at(0, 0)])
  expect layout.labels
    == [Label { point: 1, name: "East", position: :top, box: rect(0, 0, 40, 10) }]
  expect layout.omitted == [0] and layout.total_priority(two_branches()) == 4
}

test "labels may touch each other, a marker and the edge" {
  expect Layout.checked(two_branches(), [at(54, 45), at(94, 45)]) succeeds
  expect Layout.checked(two_branches(), [at(0, 0), at(160, 90)]) succeeds
}

test "a label that's one unit over any edge is refused" {
  proposal = each(at(-1, 0), at(0, -1), at(161, 0), at(0, 91))
  expect Layout.checked(two_branches(), [none, proposal]) fails BadLabel {
    point: 1,
    fault: :crosses_edge,
  }
}

test "a label can't cover its own marker, or that of an omitted label" {
  proposal = each(at(53, 45), at(107, 45))
  expect Layout.checked(two_branches(), [proposal, none]) fails BadLabel {
    point: 0,
    fault: :covers_marker,
  }
}

test "a label can't cover another" {
  proposal = each(at(0, 0), at(39, 9))
  expect Layout.checked(two_branches(), [at(0, 0), proposal]) fails BadLabel {
    point: 0,
    fault: :covers_label,
  }
}

test "a label can't be squeezed to make it fit" {
  proposal = Proposal { position: :top, box: each(rect(0, 0, 39, 10), rect(0, 0, 40, 9)) }
  expect Layout.checked(two_branches(), [proposal, none]) fails BadLabel {
    point: 0,
    fault: :too_small,
  }
}

fn short_label(width: Int, height: Int) -> Proposal? {
  Proposal { position: :top, box: rect(0, 0, width, height), is_short: true }
}

// West's short name is 20 by 20, so it's narrower than its full one but taller. East has none.
fn one_short_name() -> StoreMap {
  var map = two_branches()
  map.points[0] = with_short(map.points[0], 20, 20)
  map
}

test "a shortened label has the short name, at its whole priority" {
  layout = Layout.checked(one_short_name(), [short_label(20, 20), none])
  expect layout.labels
    == [Label { point: 0, name: "W", position: :top, box: rect(0, 0, 20, 20), is_short: true }]
  expect layout.total_priority(one_short_name()) == 3
}

test "a shortened label's box has to fit the short name, and not the full one" {
  proposal = each(short_label(19, 20), short_label(20, 19), short_label(40, 10))
  expect Layout.checked(one_short_name(), [proposal, none]) fails BadLabel {
    point: 0,
    fault: :too_small,
  }
}

test "a point with no short name can't be shortened" {
  expect Layout.checked(one_short_name(), [none, short_label(40, 20)]) fails BadLabel {
    point: 1,
    fault: :too_small,
  }
}
