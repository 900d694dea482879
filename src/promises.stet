// The four promises of README.md that compare two maps. The others are claims on `Report.of`.
//
// In each, `labels` are those of the report on `map`. `full_map` is that map with no short names,
// and `indifferent_map` is that map with no preferences.
part of comparison

// Short names never make a map's totals worse, whether or not either search finds the best layout.
pub proof fn short_names_never_worsen_totals(
  labels: [Label],
  map: StoreMap,
  offers: [Offer],
  full_map: StoreMap,
  full_offers: [Offer],
) {
  require offers.size < 1 << 32, is_valid_answer(offers, map)
  require any point in map.points { point.short is not none }
  require score_as(labels, search.choose(map, offers).choices, map, offers)
  require full_map == map.without_short_names(), full_offers == without_short_boxes(offers)
  claim is_valid_answer(full_offers, full_map)
  claim if search.choose(full_map, full_offers) returns in_full {
    does_no_better(in_full.choices, full_offers, labels, full_map)
  } by {
    (best, in_full) =
      (search.choose(map, offers).choices, search.choose(full_map, full_offers).choices)
    search.keeps_up_without_short_names(best, in_full, map, offers, full_map, full_offers)
    prove priority_placed(in_full, full_map, offers.size)
      == priority_placed(in_full, map, offers.size)
    worth_in_parts(best, map, offers, offers.size)
    worth_in_parts(in_full, full_map, full_offers, offers.size)
  }

  prove full_offers.map(offer => offer.taken) == offers.map(offer => offer.taken)
}

// Nor do preferences. This too compares only totals, and the next promise is about each name.
pub proof fn preferences_never_worsen_totals(
  labels: [Label],
  map: StoreMap,
  offers: [Offer],
  indifferent_map: StoreMap,
) {
  require offers.size < 1 << 32, is_valid_answer(offers, map)
  require any point in map.points { point.preferred_position is not none }
  require score_as(labels, search.choose(map, offers).choices, map, offers)
  require indifferent_map == map.without_preferences()
  claim is_valid_answer(offers, indifferent_map)
  claim if search.choose(indifferent_map, offers) returns before {
    does_no_better(before.choices, offers, labels, indifferent_map)
  } by {
    (outcome, before) = (search.choose(map, offers), search.choose(indifferent_map, offers).choices)
    search.keeps_up_without_preferences(outcome, before, map, offers, indifferent_map)
    prove priority_placed(before, indifferent_map, offers.size)
      == priority_placed(before, map, offers.size)
    priority_outweighs_count(outcome.choices, before, map, offers)
  }
}

// Each name that's shown without preferences is shown with them, and is no shorter. A map with
// short names is only promised that if its layout is called the best possible.
pub proof fn preferences_drop_no_name(
  labels: [Label],
  map: StoreMap,
  offers: [Offer],
  indifferent_map: StoreMap,
) {
  require offers.size < 1 << 32, is_valid_answer(offers, map), map.has_preferences()
  require are_as_chosen(labels, search.choose(map, offers).choices, offers)
  require not map.has_short_names() or search.choose(map, offers).progress.is_best_possible
  require indifferent_map == map.without_preferences()
  claim is_valid_answer(offers, indifferent_map)
  claim if search.choose(indifferent_map, offers) returns before {
    every point, choice in before.choices {
      choice is none or any label in labels {
        label.point == point and (not label.is_short or is_shortened(point, before.choices, offers))
      }
    }
  } by {
    (outcome, before) = (search.choose(map, offers), search.choose(indifferent_map, offers).choices)
    search.keeps_up_without_preferences(outcome, before, map, offers, indifferent_map)
  }
}

// On any map, a name that's shown by the old module, and without preferences too, isn't lost to a
// single gained label of no higher priority.
pub proof fn preferences_set_off_no_swap(
  labels: [Label],
  map: StoreMap,
  offers: [Offer],
  indifferent_map: StoreMap,
) {
  require offers.size < 1 << 32, is_valid_answer(offers, map), map.has_preferences()
  require are_as_chosen(labels, search.choose(map, offers).choices, offers)
  require indifferent_map == map.without_preferences()
  claim is_valid_answer(offers, indifferent_map)
  claim if search.choose(indifferent_map, offers) returns before {
    every point, choice in before.choices {
      if choice is not none and was_shown(point, offers) and not is_shown(point, labels) {
        cannot_take_back_in_labels(point, map, offers, labels)
      }
    }
  } by {
    (outcome, before) = (search.choose(map, offers), search.choose(indifferent_map, offers).choices)
    search.keeps_up_without_preferences(outcome, before, map, offers, indifferent_map)
    omitted_for_a_reason(labels, outcome.choices, map, offers)
  }
}
