// The lemmas that restate the search's claims in the report's terms.
part of comparison

// The search compares worth, but the promises are about priority, then the number of labels, and
// then the number that are shortened.
proof fn priority_outweighs_count(better: [Size?], worse: [Size?], map: StoreMap, offers: [Offer]) {
  require offers.size < 1 << 32
  require worth_of_choices(better, map, offers, offers.size)
    >= worth_of_choices(worse, map, offers, offers.size)
  claim priority_of_choices(better, map, offers.size)
    >= priority_of_choices(worse, map, offers.size)
  claim if priority_of_choices(better, map, offers.size)
      == priority_of_choices(worse, map, offers.size) {
    count_of_choices(better, offers.size) > count_of_choices(worse, offers.size)
      or (count_of_choices(better, offers.size) == count_of_choices(worse, offers.size)
        and count_shortened(better, offers, offers.size)
          <= count_shortened(worse, offers, offers.size))
  }

  worth_in_parts(better, map, offers, offers.size)
  worth_in_parts(worse, map, offers, offers.size)
}

proof fn worth_in_parts(choices: [Size?], map: StoreMap, offers: [Offer], count: Int) {
  require count >= 0
  claim worth_of_choices(choices, map, offers, count)
    == priority_of_choices(choices, map, count) * (1 << 64)
      + count_of_choices(choices, count) * (1 << 32)
      - count_shortened(choices, offers, count)
  claim count_shortened(choices, offers, count) <= count_of_choices(choices, count)
}

proof fn from_worth_to_score(labels: [Label], choices: [Size?], map: StoreMap, offers: [Offer]) {
  require choices.size == offers.size, offers.size < 1 << 32, is_unbeatable(choices, map, offers)
  require score_as(labels, choices, map, offers)
  claim is_the_best(labels, map, offers)

  prove every other: List<Size?> {
    if cover_nothing(other, map, offers) { does_no_better(other, offers, labels, map) }
  } by {
    priority_outweighs_count(choices, other, map, offers)
  }
}

spec fn are_looked_up(proposals: [Proposal?], choices: [Size?], offers: [Offer]) -> Bool {
  proposals.size == offers.size and choices.size == offers.size and every point, choice in choices {
    match choice {
      some(index) =>
        index < offers[point].proposals.size and proposals[point] == offers[point].proposals[index]
      none => proposals[point] is none
    }
  }
}

proof fn from_choices_to_labels(
  layout: Layout,
  choices: [Size?],
  proposals: [Proposal?],
  map: StoreMap,
  offers: [Offer],
) {
  require are_looked_up(proposals, choices, offers), follows(layout, map, proposals)
  require take_first_free(choices, map, offers)
  claim are_as_chosen(layout.labels, choices, offers)
  claim every point in layout.omitted { choices[point] is none }
  claim are_crowded_out(layout.omitted, map, offers, layout.labels)
  claim every label in layout.labels { has_first_free_box(label, map, offers, layout.labels) }
}

proof fn omitted_for_a_reason(labels: [Label], choices: [Size?], map: StoreMap, offers: [Offer]) {
  require choices.size == offers.size, are_as_chosen(labels, choices, offers)
  claim every point, choice in choices {
    if choice is none and have_moved_over(choices, map, offers) {
      none_could_move_over(point, map, offers, labels)
    }
  }

  claim every point, choice in choices {
    if choice is none and was_shown(point, offers) {
      is_lost_for_nothing(point, choices, map, offers)
        or cannot_take_back(point, map, offers, labels)
    }
  }
}

// Short names never make a map worse, whether or not either search finds the best layout. `labels`
// are its report's, and `full_map` and `full_offers` are what's left with the short names
// removed.
pub proof fn short_names_never_hurt(
  labels: [Label],
  map: StoreMap,
  offers: [Offer],
  full_map: StoreMap,
  full_offers: [Offer],
) {
  require offers.size < 1 << 32, is_valid_answer(offers, map)
  require any point in map.points { point.short is not none }
  require score_as(labels, search.choose(map, offers).choices, map, offers)
  require full_map == map.without_short_names(), full_offers == without_short_boxes(offers)
  claim is_valid_answer(full_offers, full_map)
    and does_no_better(search.choose(full_map, full_offers).choices, full_offers, labels, full_map)

  prove full_offers.map(offer => offer.taken) == offers.map(offer => offer.taken)
  prove is_valid_answer(full_offers, full_map)

  (best, in_full) =
    (search.choose(map, offers).choices, search.choose(full_map, full_offers).choices)
  search.keeps_up_without_short_names(best, in_full, map, offers, full_map, full_offers)
  prove priority_of_choices(in_full, full_map, offers.size)
    == priority_of_choices(in_full, map, offers.size)
  worth_in_parts(best, map, offers, offers.size)
  worth_in_parts(in_full, full_map, full_offers, offers.size)
}

// Preferences never cost a name, whether or not the search finds the best layout. `labels` are the
// map's report's, and `indifferent_map` is what's left with the preferences removed.
pub proof fn preferences_never_hurt(
  labels: [Label],
  map: StoreMap,
  offers: [Offer],
  indifferent_map: StoreMap,
) {
  require offers.size < 1 << 32, is_valid_answer(offers, map)
  require any point in map.points { point.preferred_position is not none }
  require score_as(labels, search.choose(map, offers).choices, map, offers)
  require indifferent_map == map.without_preferences()
  claim is_valid_answer(offers, indifferent_map)
  claim if search.choose(indifferent_map, offers) returns before {
    does_no_better(before.choices, offers, labels, indifferent_map)
  } by {
    (outcome, before) = (search.choose(map, offers), search.choose(indifferent_map, offers).choices)
    search.keeps_up_without_preferences(outcome, before, map, offers, indifferent_map)
    prove priority_of_choices(before, indifferent_map, offers.size)
      == priority_of_choices(before, map, offers.size)
    priority_outweighs_count(outcome.choices, before, map, offers)
  }
}

// Each name that's shown without preferences is shown with them, and is no shorter. A map with
// short names is only promised that if its layout is called the best possible.
pub proof fn preferences_drop_no_name(
  labels: [Label],
  map: StoreMap,
  offers: [Offer],
  indifferent_map: StoreMap,
) {
  require offers.size < 1 << 32, is_valid_answer(offers, map), map.has_preferences()
  require are_as_chosen(labels, search.choose(map, offers).choices, offers)
  require not map.has_short_names() or search.choose(map, offers).progress.is_best_possible
  require indifferent_map == map.without_preferences()
  claim is_valid_answer(offers, indifferent_map)
  claim if search.choose(indifferent_map, offers) returns before {
    every point, choice in before.choices {
      choice is none or any label in labels {
        label.point == point and (not label.is_short or is_shortened(point, before.choices, offers))
      }
    }
  } by {
    (outcome, before) = (search.choose(map, offers), search.choose(indifferent_map, offers).choices)
    search.keeps_up_without_preferences(outcome, before, map, offers, indifferent_map)
  }
}

// On any map, a name that's shown by the old module, and without preferences too, isn't lost to a
// single gained label of no higher priority.
pub proof fn preferences_set_off_no_swap(
  labels: [Label],
  map: StoreMap,
  offers: [Offer],
  indifferent_map: StoreMap,
) {
  require offers.size < 1 << 32, is_valid_answer(offers, map), map.has_preferences()
  require are_as_chosen(labels, search.choose(map, offers).choices, offers)
  require indifferent_map == map.without_preferences()
  claim is_valid_answer(offers, indifferent_map)
  claim if search.choose(indifferent_map, offers) returns before {
    every point, choice in before.choices {
      if choice is not none and was_shown(point, offers) and not is_shown(point, labels) {
        cannot_take_back(point, map, offers, labels)
      }
    }
  } by {
    (outcome, before) = (search.choose(map, offers), search.choose(indifferent_map, offers).choices)
    search.keeps_up_without_preferences(outcome, before, map, offers, indifferent_map)
    omitted_for_a_reason(labels, outcome.choices, map, offers)
  }
}
