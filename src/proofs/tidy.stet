// The terms and lemmas that turn the last pass's moves into its claims.
part of tidy

spec fn shows_all_owed(choices: [Size?], is_owed: [Bool]) -> Bool {
  every point, choice in choices { choice is not none or is_owed.get(point) != true }
}

spec fn worth_in(slot: Size?, spots: [Spot]) -> Int {
  if slot is some(id) and id < spots.size { spots[id].worth } else { 0 }
}

spec fn worth_placed(sheet: Sheet) -> Int { sheet.placed.sum(slot => worth_in(slot, sheet.spots)) }

// The total hasn't fallen. Nor has any one point's worth, unless an owed name was missing.
spec fn is_progress(before: Sheet, after: Sheet, is_owed: [Bool]) -> Bool {
  after.spots == before.spots
    and after.placed.size == before.placed.size
    and worth_placed(after) >= worth_placed(before)
    and if shows_all_owed(before.placed, is_owed) {
      every point, slot in after.placed {
        worth_in(slot, after.spots) >= worth_in(before.placed[point], before.spots)
      }
    }
}

// The label could move to `aside` without being shortened, and would then be clear of `wanted`.
// Of one point's spots, those that are worth less are the ones for its short name.
spec fn can_move_over_in_sheet(aside: Spot, label: Spot, wanted: Spot, sheet: Sheet) -> Bool {
  aside.point == label.point
    and aside.worth >= label.worth
    and sheet.is_clear(aside)
    and are_apart(aside.box, wanted.box)
}

// The name that wants the spot is owed, and the label in its way isn't, nor is it worth more.
spec fn can_take_back_in_sheet(label: Spot, wanted: Spot, is_owed: [Bool]) -> Bool {
  is_owed.get(wanted.point) == true
    and is_owed.get(label.point) == false
    and label.worth <= wanted.worth
}

// The label is on the sheet, and no other is in the way of `wanted`.
spec fn is_only_obstacle(label: Int, wanted: Spot, sheet: Sheet) -> Bool {
  sheet.has_placed(label) and sheet.is_clear_without(sheet.spots[label].point, wanted)
}

// The move covers nothing, and costs no worth.
spec fn is_sound(move: Move, sheet: Sheet, is_owed: [Bool]) -> Bool {
  spots = sheet.spots
  wanted = spots.get(move.to) else return false
  is_omitted = sheet.placed.get(wanted.point) is some(none)
  match move.kind {
    :show => is_omitted and sheet.is_clear(wanted)
    :move_over(label, aside) => is_omitted
      and is_only_obstacle(label, wanted, sheet)
      and aside < spots.size
      and can_move_over_in_sheet(spots[aside], spots[label], wanted, sheet)
    :take_back(label) => is_omitted
      and is_only_obstacle(label, wanted, sheet)
      and can_take_back_in_sheet(spots[label], wanted, is_owed)
    :switch(label) => is_only_obstacle(label, wanted, sheet)
      and spots[label].point == wanted.point
      and spots[label].worth <= wanted.worth
  }
}

// There's no move to the spot.
spec fn is_settled(spot: Spot, sheet: Sheet, is_owed: [Bool]) -> Bool {
  if sheet.placed.get(spot.point) is some(some(current)) {
    return not sheet.is_clear(spot)
      or (current < sheet.spots.size and sheet.spots[current].rank() <= spot.rank())
  }

  not sheet.is_clear(spot) and every id, label in sheet.spots {
    if sheet.has_placed(id) and sheet.is_clear_without(label.point, spot) {
      not can_take_back_in_sheet(label, spot, is_owed)
        and every aside in sheet.spots { not can_move_over_in_sheet(aside, label, spot, sheet) }
    }
  }
}

spec fn is_choice_for(slot: Size?, choice: Size?, spots: [Spot]) -> Bool {
  match slot {
    some(id) => id < spots.size and choice == spots[id].proposal
    none => choice is none
  }
}

// The sheet has each point's chosen spot.
spec fn are_placed(choices: [Size?], sheet: Sheet) -> Bool {
  sheet.placed.size == choices.size
    and every point, slot in sheet.placed { is_choice_for(slot, choices[point], sheet.spots) }
}

proof fn same_labels(sheet: Sheet, choices: [Size?]) {
  require are_distinct(sheet.spots), are_placed(choices, sheet)
  claim every id, spot in sheet.spots { is_chosen(spot, choices) == sheet.has_placed(id) }
  claim are_sound(choices, sheet.spots)
  claim every point, slot in sheet.placed {
    worth_shown(point, choices, sheet.spots) == worth_in(slot, sheet.spots)
  }

  claim total_shown(choices, sheet.spots) == worth_placed(sheet)
}

proof fn finished(sheet: Sheet, is_owed: [Bool], choices: [Size?]) {
  require are_distinct(sheet.spots), are_placed(choices, sheet)
  require every spot in sheet.spots { is_settled(spot, sheet, is_owed) }
  claim every spot in sheet.spots { is_no_better(spot, sheet.spots, choices) }
  claim every spot in sheet.spots {
    cannot_take_back_in_spots(spot, sheet.spots, is_owed, choices)
  }

  claim every spot in sheet.spots { none_can_move_over_in_spots(spot, sheet.spots, choices) }

  same_labels(sheet, choices)
  prove every spot in sheet.spots {
    every point in 0..choices.size {
      sheet.is_clear_without(point, spot) or is_blocked_without(point, spot, sheet.spots, choices)
    }
  }
}
