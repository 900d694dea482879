// The lemmas that restate the search's claims in the report's terms.
part of comparison

// The search compares worth, but the promises are about priority, then the number of labels, and
// then the number that are shortened.
proof fn priority_outweighs_count(better: [Size?], worse: [Size?], map: StoreMap, offers: [Offer]) {
  require offers.size < 1 << 32
  require worth_of_choices(better, map, offers, offers.size)
    >= worth_of_choices(worse, map, offers, offers.size)
  claim priority_placed(better, map, offers.size) >= priority_placed(worse, map, offers.size)
  claim if priority_placed(better, map, offers.size) == priority_placed(worse, map, offers.size) {
    count_of_choices(better, offers.size) > count_of_choices(worse, offers.size)
      or (count_of_choices(better, offers.size) == count_of_choices(worse, offers.size)
        and count_shortened(better, offers, offers.size)
          <= count_shortened(worse, offers, offers.size))
  }

  worth_in_parts(better, map, offers, offers.size)
  worth_in_parts(worse, map, offers, offers.size)
}

proof fn worth_in_parts(choices: [Size?], map: StoreMap, offers: [Offer], count: Int) {
  require count >= 0
  claim worth_of_choices(choices, map, offers, count)
    == priority_placed(choices, map, count) * (1 << 64)
      + count_of_choices(choices, count) * (1 << 32)
      - count_shortened(choices, offers, count)
  claim count_shortened(choices, offers, count) <= count_of_choices(choices, count)
}

proof fn from_worth_to_score(labels: [Label], choices: [Size?], map: StoreMap, offers: [Offer]) {
  require choices.size == offers.size, offers.size < 1 << 32, is_unbeatable(choices, map, offers)
  require score_as(labels, choices, map, offers)
  claim is_the_best(labels, map, offers)

  prove every other: List<Size?> {
    if cover_nothing(other, map, offers) { does_no_better(other, offers, labels, map) }
  } by {
    priority_outweighs_count(choices, other, map, offers)
  }
}

spec fn are_looked_up(proposals: [Proposal?], choices: [Size?], offers: [Offer]) -> Bool {
  proposals.size == offers.size and choices.size == offers.size and every point, choice in choices {
    match choice {
      some(index) =>
        index < offers[point].proposals.size and proposals[point] == offers[point].proposals[index]
      none => proposals[point] is none
    }
  }
}

proof fn from_choices_to_labels(
  layout: Layout,
  choices: [Size?],
  proposals: [Proposal?],
  map: StoreMap,
  offers: [Offer],
) {
  require are_looked_up(proposals, choices, offers), follows(layout, map, proposals)
  require take_first_free(choices, map, offers)
  claim are_as_chosen(layout.labels, choices, offers)
  claim every point in layout.omitted { choices[point] is none }
  claim are_crowded_out(layout.omitted, map, offers, layout.labels)
  claim every label in layout.labels { has_first_free_box(label, map, offers, layout.labels) }
}

proof fn omitted_for_a_reason(labels: [Label], choices: [Size?], map: StoreMap, offers: [Offer]) {
  require choices.size == offers.size, are_as_chosen(labels, choices, offers)
  claim every point, choice in choices {
    if choice is none and none_can_move_over_in_choices(choices, map, offers) {
      none_can_move_over_in_labels(point, map, offers, labels)
    }
  }

  claim every point, choice in choices {
    if choice is none
        and was_shown(point, offers)
        and cannot_take_back_in_choices(point, choices, map, offers) {
      cannot_take_back_in_labels(point, map, offers, labels)
    }
  }
}
