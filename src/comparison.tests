import ./old_module { Proposal }
import ./samples { branch, rect }

fn one_branch() -> StoreMap {
  StoreMap { width: 200, height: 100, points: [branch("Soho", 100, 50)] }
}

// `answer_next` sets the operation's next result, so these tests don't run the Python.
test "an answer that leaves out a point is refused" {
  OldModule.place.answer_next([])
  expect old_layout(one_branch()) fails :wrong_offer_count(0)
}

test "an old label that breaks a rule is refused" {
  on_marker = Proposal { position: :right, box: rect(100, 45, 140, 55) }
  OldModule.place.answer_next([Offer { proposals: [on_marker], taken: 0 }])
  expect old_layout(one_branch()) fails :bad_old_label(BadLabel { point: 0, fault: :covers_marker })
}
