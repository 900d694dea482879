import ./samples { branch, rect, with_short }

fn one_branch() -> StoreMap {
  StoreMap { width: 200, height: 100, points: [branch("Soho", 100, 50)] }
}

// `answer_next` sets the operation's next result, so these tests don't run the Python.
test "an answer that leaves out a point is refused" {
  OldModule.place.answer_next([])
  expect compare(one_branch()) fails :wrong_offer_count(0)
}

test "an old label that breaks a rule is refused" {
  on_marker = Proposal { position: :right, box: rect(100, 45, 140, 55) }
  OldModule.place.answer_next([Offer { proposals: [on_marker], taken: 0 }])
  expect compare(one_branch()) fails :bad_old_label(BadLabel { point: 0, fault: :covers_marker })
}

test "a failure says whose fault it is" {
  bad = BadLabel { point: 3, fault: :covers_label }
  expect "{Failure.bad_old_label(bad)}"
    == "the old module's label for points[3] covers another label"
  expect "{Failure.bad_new_label(bad)}".starts_with("a bug in the search")
}

test "a search that breaks a rule or does worse is refused" {
  map = StoreMap { width: 200, height: 100, points: [branch("Edge", 10, 50)] }
  Comparison { offers, old_layout, .. } = compare(map)
  expect accept(map, offers, old_layout, [2]) succeeds
  expect accept(map, offers, old_layout, [1]) fails :bad_new_label(BadLabel {
    point: 0,
    fault: :crosses_edge,
  })

  expect accept(map, offers, old_layout, [none]) fails :worse_than_old
}

test "a proposal that's too small for its text is the old module's fault, even if it took another" {
  small = Proposal {
    position: :top_right,
    box: each(rect(106, 34, 145, 44), rect(106, 35, 146, 44)),
  }

  roomy = Proposal { position: :right, box: rect(106, 45, 146, 55) }
  OldModule.place.answer_next([Offer { proposals: [small, roomy], taken: 1 }])
  expect compare(one_branch()) fails :bad_old_label(BadLabel { point: 0, fault: :too_small })
}

test "so is a short box that's too small for the short name" {
  map = StoreMap { ..one_branch(), points: [with_short(branch("Soho", 100, 50), 20, 20)] }
  full = Proposal { position: :right, box: rect(106, 45, 146, 55) }
  OldModule.place.answer_next([
    Offer { proposals: [full, Proposal { ..full, is_short: true }], taken: 0 },
  ])
  expect compare(map) fails :bad_old_label(BadLabel { point: 0, fault: :too_small })
}
