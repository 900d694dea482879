// The lemmas that turn the last pass's counts into its claims.
part of tidy

// With nothing left to try, the counts show that each label has its first free spot.
proof fn finished(sheet: Sheet, placed: [Size?], choices: [Size?]) {
  require are_distinct(sheet.spots), are_placed(choices, sheet.spots, placed), sheet.counts(placed)
  require every slot in placed {
    if slot is some(id) { sheet.blockers[id] == 0 }
  }

  require every id, spot in sheet.spots {
    sheet.blockers[id] > 0 or is_outdone(spot, sheet.spots, choices)
  }

  claim are_sound(choices, sheet.spots)
  claim every spot in sheet.spots { is_no_better(spot, sheet.spots, choices) }
}

proof fn in_any_order(ranked: [Spot], spots: [Spot], choices: [Size?]) {
  require is_permutation(ranked, spots), are_sound(choices, ranked)
  require every spot in ranked { is_no_better(spot, ranked, choices) }
  claim are_sound(choices, spots)
  claim every spot in spots { is_no_better(spot, spots, choices) }
}
