// The terms that the search's claims are stated in. None of this is built.
//
// Two rules are restated for each form that a layout takes: that a label moves over for an omitted
// name, and that a lost name takes its room back. Their terms have `move_over` or `take_back` in
// their names, and end with the form. From the outside in, that's `in_labels` (report_spec.stet),
// `in_choices` and `in_spots` (here), and `in_sheet` (proofs/tidy.stet).
import ./collisions { Collisions, Spot }
import ./layout { are_apart, clears_marker, is_on_map, priority_of }
import ./old_module { Offer }
import ./rect { Rect }
import ./store_map { Point, StoreMap }

// Choices. These have the index of the proposal that each point gets, or none if it's omitted.

pub spec fn old_choices(offers: [Offer]) -> [Size?] { offers.map(offer => offer.taken) }

// The old module shows the point's name.
pub spec fn was_shown(point: Int, offers: [Offer]) -> Bool {
  offers.get(point) is some(offer) and offer.taken is not none
}

pub spec fn is_usable(box: Rect, map: StoreMap) -> Bool {
  is_on_map(box, map) and every point in map.points { clears_marker(box, point) }
}

pub spec fn chosen_box(point: Int, choices: [Size?], offers: [Offer]) -> Rect? {
  some(choice) = (try choices.get(point)) else return none
  (try offers.get(point)).proposals.get(choice)?.box
}

// The box covers no label but, perhaps, this point's own.
pub spec fn is_free_for(point: Int, box: Rect, choices: [Size?], offers: [Offer]) -> Bool {
  every other in 0..choices.size {
    if other != point and chosen_box(other, choices, offers) is some(taken) {
      are_apart(box, taken)
    }
  }
}

pub spec fn cover_nothing(choices: [Size?], map: StoreMap, offers: [Offer]) -> Bool {
  choices.size == offers.size and every point, choice in choices {
    if choice is not none {
      chosen_box(point, choices, offers) is some(box)
        and is_usable(box, map)
        and is_free_for(point, box, choices, offers)
    }
  }
}

// Whether the point's proposal at index `a` comes before the one at `b`. Its full boxes come before
// its short ones. Among each, its preferred position is first, and the rest keep their order.
pub spec fn comes_before(a: Int, b: Int, offer: Offer, point: Point) -> Bool {
  first = offer.proposals.get(a) else return false
  second = offer.proposals.get(b) else return false
  if first.is_short != second.is_short { return second.is_short }
  wanted = point.preferred_position
  if (wanted == first.position) != (wanted == second.position) { return wanted == first.position }
  a < b
}

// Each point has its first free box, and is only omitted if none is free.
pub spec fn take_first_free(choices: [Size?], map: StoreMap, offers: [Offer]) -> Bool {
  choices.size == offers.size and offers.size == map.points.size and every point, offer in offers {
    every index, proposal in offer.proposals {
      if is_usable(proposal.box, map) and is_free_for(point, proposal.box, choices, offers) {
        choices[point] is some(chosen) and not comes_before(index, chosen, offer, map.points[point])
      }
    }
  }
}

// The box would be free if this point's label were gone.
pub spec fn has_room_without(
  point: Int,
  box: Rect,
  choices: [Size?],
  map: StoreMap,
  offers: [Offer],
) -> Bool {
  is_usable(box, map) and is_free_for(point, box, choices, offers)
}

// If the old module shows the point and these choices don't, then it couldn't take a full box from
// one gained label of no higher priority.
pub spec fn cannot_take_back_in_choices(
  point: Int,
  choices: [Size?],
  map: StoreMap,
  offers: [Offer],
) -> Bool {
  is_lost = was_shown(point, offers) and choices.get(point) is some(none)
  not is_lost or every other, choice in choices {
    if choice is not none
        and not was_shown(other, offers)
        and priority_of(other, map) <= priority_of(point, map) {
      every proposal in offers[point].proposals {
        proposal.is_short or not has_room_without(other, proposal.box, choices, map, offers)
      }
    }
  }
}

// The point's label could move to another box for the same text, and so leave room for `box`.
pub spec fn can_move_over_in_choices(
  box: Rect,
  point: Int,
  choices: [Size?],
  map: StoreMap,
  offers: [Offer],
) -> Bool {
  offer = offers.get(point) else return false
  choices.get(point) is some(some(_))
    and has_room_without(point, box, choices, map, offers)
    and any aside in offer.proposals {
      aside.is_short == is_shortened(point, choices, offers)
        and has_room_without(point, aside.box, choices, map, offers)
        and are_apart(aside.box, box)
    }
}

// No point is omitted where one label need only move over.
pub spec fn none_can_move_over_in_choices(
  choices: [Size?],
  map: StoreMap,
  offers: [Offer],
) -> Bool {
  choices.size == offers.size and every point, offer in offers {
    choices[point] is not none or every proposal in offer.proposals {
      every other in 0..choices.size {
        not can_move_over_in_choices(proposal.box, other, choices, map, offers)
      }
    }
  }
}

pub spec fn is_shortened(point: Int, choices: [Size?], offers: [Offer]) -> Bool {
  choices.get(point) is some(some(choice))
    and offers.get(point) is some(offer)
    and offer.proposals.get(choice) is some(proposal)
    and proposal.is_short
}

pub spec fn worth_of_point(point: Int, map: StoreMap, is_short: Bool) -> Int {
  priority_of(point, map) * (1 << 64) + (1 << 32) - if is_short { 1 } else { 0 }
}

pub spec fn worth_if_chosen(point: Int, choices: [Size?], map: StoreMap, offers: [Offer]) -> Int {
  if choices.get(point) is some(some(_)) {
    worth_of_point(point, map, is_shortened(point, choices, offers))
  } else {
    0
  }
}

// The worth of the first `count` points' labels.
pub spec fn worth_of_choices(choices: [Size?], map: StoreMap, offers: [Offer], count: Int) -> Int {
  range_list(0, count).sum(point => worth_if_chosen(point, choices, map, offers))
}

// Each name that `before` shows is still shown, and is only shortened if it was.
pub spec fn keep_every_name(before: [Size?], after: [Size?], offers: [Offer]) -> Bool {
  before.size == after.size and every point, choice in before {
    choice is none
      or (after[point] is not none
        and (is_shortened(point, before, offers) or not is_shortened(point, after, offers)))
  }
}

// What the last pass makes of `start`. No name that `promised` shows can still take its room back,
// and if none is promised, then no name of `start` is dropped or shortened.
pub spec fn is_tidied(
  choices: [Size?],
  start: [Size?],
  promised: [Size?],
  map: StoreMap,
  offers: [Offer],
) -> Bool {
  cover_nothing(choices, map, offers)
    and take_first_free(choices, map, offers)
    and none_can_move_over_in_choices(choices, map, offers)
    and worth_of_choices(choices, map, offers, offers.size)
      >= worth_of_choices(start, map, offers, offers.size)
    and (every point, choice in promised {
      choice is none or cannot_take_back_in_choices(point, choices, map, offers)
    })
    and if promised.is_empty() { keep_every_name(start, choices, offers) }
}

// No other choices that keep the rules are worth more.
pub spec fn is_unbeatable(choices: [Size?], map: StoreMap, offers: [Offer]) -> Bool {
  every other: List<Size?> {
    if cover_nothing(other, map, offers) {
      worth_of_choices(other, map, offers, offers.size)
        <= worth_of_choices(choices, map, offers, offers.size)
    }
  }
}

// Spots.

// The spot is a usable proposal, with its label's worth.
pub spec fn is_genuine(spot: Spot, map: StoreMap, offers: [Offer]) -> Bool {
  spot.point < offers.size
    and spot.point < map.points.size
    and spot.proposal < offers[spot.point].proposals.size
    and spot.box == offers[spot.point].proposals[spot.proposal].box
    and is_usable(spot.box, map)
    and spot.worth
      == worth_of_point(spot.point, map, offers[spot.point].proposals[spot.proposal].is_short)
    and spot.is_preferred
      == (map.points[spot.point].preferred_position
        == offers[spot.point].proposals[spot.proposal].position)
}

pub spec fn lists(spots: [Spot], point: Int, proposal: Int) -> Bool {
  any spot in spots { spot.point == point and spot.proposal == proposal }
}

// No proposal is listed twice.
pub spec fn are_distinct(spots: [Spot]) -> Bool {
  every i, a in spots {
    every j, b in spots { i == j or a.point != b.point or a.proposal != b.proposal }
  }
}

// The list has each usable proposal once, and nothing else.
pub spec fn are_the_usable_spots(spots: [Spot], map: StoreMap, offers: [Offer]) -> Bool {
  are_distinct(spots)
    and (every spot in spots { is_genuine(spot, map, offers) })
    and every point, offer in offers {
      every index, proposal in offer.proposals {
        if is_usable(proposal.box, map) { lists(spots, point, index) }
      }
    }
}

// Whether the two can't both be in a layout.
pub spec fn clash(a: Spot, b: Spot) -> Bool { a.point == b.point or not are_apart(a.box, b.box) }

pub spec fn incumbents_agree(spots: [Spot]) -> Bool {
  every i, a in spots {
    every j, b in spots {
      if i != j and a.is_incumbent and b.is_incumbent { not clash(a, b) }
    }
  }
}

pub spec fn worth_if_incumbent(spot: Spot) -> Int {
  if spot.is_incumbent { spot.worth } else { 0 }
}

pub spec fn worth_to_beat(spots: [Spot]) -> Int { spots.sum(spot => worth_if_incumbent(spot)) }

pub spec fn worth_of_spots(spots: [Spot]) -> Int { spots.sum(spot => spot.worth) }

// It's one of the spots, though it may have gained or lost its incumbency.
pub spec fn is_among(spot: Spot, spots: [Spot]) -> Bool {
  any other in spots { is_same(spot, other) }
}

pub spec fn is_same(a: Spot, b: Spot) -> Bool {
  a.point == b.point
    and a.proposal == b.proposal
    and a.box == b.box
    and a.worth == b.worth
    and a.is_preferred == b.is_preferred
}

pub spec fn are_among(few: [Spot], spots: [Spot]) -> Bool {
  every spot in few { is_among(spot, spots) }
}

pub spec fn is_layout_of(layout: [Spot], spots: [Spot]) -> Bool {
  are_among(layout, spots) and every i, a in layout {
    every j, b in layout { i == j or not clash(a, b) }
  }
}

// Choices among spots.

pub spec fn is_chosen(spot: Spot, choices: [Size?]) -> Bool {
  spot.point < choices.size and choices[spot.point] == spot.proposal
}

// Each choice is one of the spots, and no two of them overlap.
pub spec fn are_sound(choices: [Size?], spots: [Spot]) -> Bool {
  (every point, choice in choices {
    choice is none or any spot in spots { spot.point == point and is_chosen(spot, choices) }
  })
    and every a in spots {
      every b in spots {
        if is_chosen(a, choices) and is_chosen(b, choices) { not blocks(a, b) }
      }
    }
}

// A label is never in its own way, since it would leave one spot to take the other.
pub spec fn blocks(a: Spot, b: Spot) -> Bool { a.point != b.point and not are_apart(a.box, b.box) }

// The spot's point already has it, or one that it prefers.
pub spec fn is_outdone(spot: Spot, spots: [Spot], choices: [Size?]) -> Bool {
  any own in spots {
    own.point == spot.point and is_chosen(own, choices) and own.rank() <= spot.rank()
  }
}

// The worth of the point's chosen spot, or 0 if it has none.
pub spec fn worth_shown(point: Int, choices: [Size?], spots: [Spot]) -> Int {
  spots.first_where(spot => spot.point == point and is_chosen(spot, choices))?.worth else 0
}

pub spec fn total_shown(choices: [Size?], spots: [Spot]) -> Int {
  range_list(0, choices.size).sum(point => worth_shown(point, choices, spots))
}

pub spec fn is_no_better(spot: Spot, spots: [Spot], choices: [Size?]) -> Bool {
  is_outdone(spot, spots, choices)
    or any other in spots { is_chosen(other, choices) and blocks(other, spot) }
}

// Some label is in the spot's way, and isn't that of the point `ignored`.
pub spec fn is_blocked_without(ignored: Int, spot: Spot, spots: [Spot], choices: [Size?]) -> Bool {
  any other in spots {
    other.point != ignored and is_chosen(other, choices) and blocks(other, spot)
  }
}

// If the spot's name is owed but omitted, it couldn't have the spot at the cost of one label that
// isn't owed, and that's worth no more.
pub spec fn cannot_take_back_in_spots(
  spot: Spot,
  spots: [Spot],
  is_owed: [Bool],
  choices: [Size?],
) -> Bool {
  if is_owed.get(spot.point) == true and choices.get(spot.point) is some(none) {
    every label in spots {
      if is_chosen(label, choices)
          and is_owed.get(label.point) == false
          and label.worth <= spot.worth {
        is_blocked_without(label.point, spot, spots, choices)
      }
    }
  } else {
    true
  }
}

// If the spot's name is omitted, no one label could make room for it there by moving to another
// free spot that's worth as much.
pub spec fn none_can_move_over_in_spots(spot: Spot, spots: [Spot], choices: [Size?]) -> Bool {
  choices.get(spot.point) is not some(none) or every label in spots {
    every aside in spots {
      if is_chosen(label, choices) and aside.point == label.point and aside.worth >= label.worth {
        is_blocked_without(label.point, spot, spots, choices)
          or is_blocked_without(label.point, aside, spots, choices)
          or blocks(aside, spot)
      }
    }
  }
}

// Tangles.

pub spec fn are_separate(these: [Spot], those: [Spot]) -> Bool {
  every a in these {
    every b in those { not clash(a, b) }
  }
}

// Each tangle has some of the spots, and none affects another.
pub spec fn are_parts_of(tangles: [Collisions], spots: [Spot]) -> Bool {
  every i, a in tangles {
    are_among(a.spots, spots) and every j, b in tangles { i == j or are_separate(a.spots, b.spots) }
  }
}

pub spec fn worth_to_beat_in(tangles: [Collisions]) -> Int {
  tangles.sum(tangle => worth_to_beat(tangle.spots))
}
