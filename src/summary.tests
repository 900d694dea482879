import ./old_module { Offer, OldModule, Proposal }
import ./samples { Sketch, branch, rect, sketched_map, strip, with_short }
import ./store_map { Point, ShortName, StoreMap }

test "both results are compared" {
  expect summarize(Report.of(strip())) == """
                 Labels  Priority
    Old module   1 of 2         5
    This search  2 of 2         7

    Gained 1 label and lost 0. No choice of these positions does better.

    """
}

test "gains and losses are counted apart" {
  report = Report { ..Report.of(strip()), gained: [0, 1, 2], lost: [3, 4] }
  expect summarize(report).contains("Gained 3 labels and lost 2. ")
}

test "a marker is named, and so is a doubt about the result" {
  var report = Report.of(StoreMap {
    width: 70,
    height: 10,
    points: [branch("Kiosk", 5, 5), branch("Depot", 30, 5)],
  })

  report.search.is_best_possible = false
  expect summarize(report).contains("too crowded to be sure")
  expect summarize(report).contains("Kiosk: crowded out by the map's edge, the marker of Depot\n")
}

test "each obstacle is named once, and a name can't control the terminal" {
  points = [branch("Kiosk\n\x1b[2J", 5, 5, 1), branch("Flagship", 65, 5, 5)]
  expect summarize(Report.of(StoreMap { width: 70, height: 10, points })).ends_with(
    "Omitted:\n  Kiosk\u{fffd}\u{fffd}[2J: crowded out by the map's edge, the label of Flagship\n"
  )
}

test "a label that had no box to try isn't said to be crowded out" {
  OldModule.place.answer_next([Offer { proposals: [], taken: none }])
  report = Report.of(StoreMap { width: 200, height: 100, points: [branch("Soho", 100, 50)] })
  expect summarize(report).ends_with("Omitted:\n  Soho: the old module proposed no box for it\n")
}

test "each omitted label gets a reason, however few boxes it was offered" (sketches: List<Sketch>) {
  map = sketched_map(sketches)
  count = each(0, 1, 8)
  offers = OldModule.place(map)
    .map(offer => Offer { proposals: offer.proposals.first_items(count), taken: none })
  OldModule.place.answer_next(offers)

  report = Report.of(map)
  reasons = ["the map's edge", "no box for it"] + map.points.map(point => "of {point.name}")
  lines = summarize(report).lines().filter(line => line.starts_with("  point"))
  expect lines.size == report.omitted.size
  for line in lines { expect reasons.any(reason => line.ends_with(reason)) }
}

test "each shortened name is beside its own short one, which can't control the terminal either" {
  short = ShortName { name: "Big\nMall", text_width: 10, text_height: 10 }
  points = [
    Point { ..branch("Inn", 5, 5), text_width: 5 },
    with_short(branch("Kiosk", 5, 25), 10),
    Point { ..branch("Mall", 5, 45), short },
  ]

  expect summarize(Report.of(StoreMap { width: 30, height: 50, points })).ends_with("""

    Shortened:
      Kiosk, shown as K: crowded out by the map's edge
      Mall, shown as Big\u{fffd}Mall: crowded out by the map's edge

    """)
}

test "a full name that had no box to try isn't said to be crowded out" {
  short = Proposal { position: :right, box: rect(106, 45, 116, 55), is_short: true }
  OldModule.place.answer_next([Offer { proposals: [short], taken: none }])
  points = [with_short(branch("Soho", 100, 50), 10)]
  expect summarize(Report.of(StoreMap { width: 200, height: 100, points }))
    .ends_with("Shortened:\n  Soho, shown as S: the old module proposed no box for its full name\n")
}
