// The lemmas that take the search from spots back to choices of boxes.
part of search

proof fn from_spots_to_boxes(choices: [Size?], spots: [Spot], map: StoreMap, offers: [Offer]) {
  require are_the_usable_spots(spots, map, offers), choices.size == offers.size
  require offers.size == map.points.size
  require are_sound(choices, spots), every spot in spots { is_no_better(spot, spots, choices) }
  claim cover_nothing(choices, map, offers)
  claim take_first_free(choices, map, offers)
}

proof fn room_is_not_blocked(choices: [Size?], spots: [Spot], map: StoreMap, offers: [Offer]) {
  require are_the_usable_spots(spots, map, offers), choices.size == offers.size
  claim every spot in spots {
    every point in 0..choices.size {
      if has_room_without(point, spot.box, choices, map, offers) {
        not is_blocked_without(point, spot, spots, choices)
      }
    }
  }
}

proof fn move_over_from_spots_to_choices(
  choices: [Size?],
  spots: [Spot],
  map: StoreMap,
  offers: [Offer],
) {
  require are_the_usable_spots(spots, map, offers), choices.size == offers.size
  require are_sound(choices, spots),
    every spot in spots { none_can_move_over_in_spots(spot, spots, choices) }
  claim none_can_move_over_in_choices(choices, map, offers)

  room_is_not_blocked(choices, spots, map, offers)
}

proof fn take_back_from_spots_to_choices(
  choices: [Size?],
  is_owed: [Bool],
  spots: [Spot],
  map: StoreMap,
  offers: [Offer],
) {
  require are_the_usable_spots(spots, map, offers), choices.size == offers.size
  require is_owed.size == offers.size,
    every point, owed in is_owed { was_shown(point, offers) or not owed }
  require are_sound(choices, spots),
    every spot in spots { cannot_take_back_in_spots(spot, spots, is_owed, choices) }
  claim every point, owed in is_owed {
    if owed { cannot_take_back_in_choices(point, choices, map, offers) }
  }

  room_is_not_blocked(choices, spots, map, offers)
}

proof fn same_worth(choices: [Size?], spots: [Spot], map: StoreMap, offers: [Offer]) {
  require are_the_usable_spots(spots, map, offers), are_sound(choices, spots)
  require choices.size == offers.size
  claim every point in 0..choices.size {
    worth_shown(point, choices, spots) == worth_if_chosen(point, choices, map, offers)
  }

  claim total_shown(choices, spots) == worth_of_choices(choices, map, offers, offers.size)
}

proof fn one_more_label(choices: [Size?], spot: Spot, map: StoreMap, offers: [Offer]) {
  require is_genuine(spot, map, offers), spot.point < choices.size, choices[spot.point] is none
  claim worth_of_choices(choices.with_item_at(spot.point, spot.proposal), map, offers, choices.size)
    == worth_of_choices(choices, map, offers, choices.size) + spot.worth

  after = choices.with_item_at(spot.point, spot.proposal)
  sum_differs_at(
    range_list(0, choices.size),
    spot.point,
    point => worth_if_chosen(point, after, map, offers),
    point => worth_if_chosen(point, choices, map, offers),
  )
}

proof fn optimum_is_unbeatable(choices: [Size?], spots: [Spot], map: StoreMap, offers: [Offer]) {
  require are_the_usable_spots(spots, map, offers)
  require worth_of_choices(choices, map, offers, offers.size) >= optimum(spots)
  claim is_unbeatable(choices, map, offers)

  prove every other: List<Size?> {
    if cover_nothing(other, map, offers) {
      worth_of_choices(other, map, offers, offers.size) <= optimum(spots)
    }
  } by {
    none_is_better(layout_of(other, offers.size, spots, map, offers), spots)
  }
}

// The spots that the first `count` points chose.
spec fn layout_of(
  choices: [Size?],
  count: Int,
  spots: [Spot],
  map: StoreMap,
  offers: [Offer],
) -> [Spot] {
  opaque

  require 0 <= count <= offers.size,
    are_the_usable_spots(spots, map, offers),
    cover_nothing(choices, map, offers)
  claim every spot in result {
    spot.point < count and is_chosen(spot, choices) and is_genuine(spot, map, offers)
  }

  claim is_layout_of(result, spots)
  claim worth_of_spots(result) == worth_of_choices(choices, map, offers, count)

  if count == 0 { return [] }
  earlier = layout_of(choices, count - 1, spots, map, offers)
  last = spots.first_where(spot => spot.point == count - 1 and is_chosen(spot, choices))
    else return earlier
  earlier + [last]
}

// Choices of full boxes are as legible, and worth as much, whether or not there are short names.
proof fn same_with_short_names(
  choices: [Size?],
  full_map: StoreMap,
  full_offers: [Offer],
  map: StoreMap,
  offers: [Offer],
) {
  require full_map == map.without_short_names(), are_full_boxes_of(full_offers, offers)
  require choices.size == offers.size,
    every point, choice in choices {
      if choice is some(index) { index < full_offers[point].proposals.size }
    }

  claim cover_nothing(choices, map, offers) == cover_nothing(choices, full_map, full_offers)
  claim worth_of_choices(choices, map, offers, offers.size)
    == worth_of_choices(choices, full_map, full_offers, offers.size)

  prove every point in 0..offers.size {
    chosen_box(point, choices, offers) == chosen_box(point, choices, full_offers)
      and worth_if_chosen(point, choices, map, offers)
        == worth_if_chosen(point, choices, full_map, full_offers)
  }
}

// Choices are as legible, and worth as much, whether or not there are preferences.
proof fn same_with_preferences(indifferent_map: StoreMap, map: StoreMap, offers: [Offer]) {
  require indifferent_map == map.without_preferences()
  claim indifferent_map.has_short_names() == map.has_short_names()
  claim every choices: List<Size?> {
    cover_nothing(choices, indifferent_map, offers) == cover_nothing(choices, map, offers)
      and worth_of_choices(choices, indifferent_map, offers, offers.size)
        == worth_of_choices(choices, map, offers, offers.size)
  }
}

// Compares two runs of `choose`, on a map and on the same one with no short names.
pub proof fn keeps_up_without_short_names(
  choices: [Size?],
  full_choices: [Size?],
  map: StoreMap,
  offers: [Offer],
  full_map: StoreMap,
  full_offers: [Offer],
) {
  require offers.size == map.points.size, offers.size < 1 << 32, map.has_short_names()
  require full_map == map.without_short_names(), full_offers == without_short_boxes(offers)
  require cover_nothing(old_choices(offers), map, offers), choices == choose(map, offers).choices
  require cover_nothing(old_choices(full_offers), full_map, full_offers),
    full_choices == choose(full_map, full_offers).choices
  claim worth_of_choices(choices, map, offers, offers.size)
    >= worth_of_choices(full_choices, full_map, full_offers, offers.size)

  prove not full_map.has_short_names()
  prove full_offers.map(offer => offer.taken) == offers.map(offer => offer.taken)
  prove full_choices == search_in_full(map, offers).outcome.choices

  same_with_short_names(full_choices, full_map, full_offers, map, offers)
}

// Compares two runs of `choose`, on a map and on the same one with no preferences.
pub proof fn keeps_up_without_preferences(
  outcome: Outcome,
  before: [Size?],
  map: StoreMap,
  offers: [Offer],
  indifferent_map: StoreMap,
) {
  require offers.size == map.points.size, offers.size < 1 << 32, map.has_preferences()
  require indifferent_map == map.without_preferences()
  require cover_nothing(old_choices(offers), map, offers), outcome == choose(map, offers)
  require cover_nothing(old_choices(offers), indifferent_map, offers),
    before == choose(indifferent_map, offers).choices
  claim outcome.keeps_up_with(before, map, offers)

  prove not indifferent_map.has_preferences()
  prove map.without_short_names().has_preferences()
  prove not indifferent_map.without_short_names().has_preferences()
  prove map.without_short_names().without_preferences() == indifferent_map.without_short_names()

  same_with_preferences(indifferent_map, map, offers)
  if map.has_short_names() {
    start = search_in_full(map, offers).before_preferences
    prove start == search_in_full(indifferent_map, offers).outcome.choices
    prove start == search_in_full(indifferent_map, offers).before_preferences
    prove before == search(map, offers, start).before_preferences
  }
}
