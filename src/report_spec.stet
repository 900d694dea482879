// The terms that the claims on `compare` and `Report.of` are stated in. They speak of labels, where
// those in search_spec.stet speak of choices and spots. None of this is built.
import ./layout {
  Label, Layout, are_apart, fits_text, is_named_for, is_shown, priority_of, priority_placed,
  priority_shown, proposal_of,
}
import ./old_module { Offer }
import ./rect { Rect }
import ./search_spec {
  comes_before, cover_nothing, is_shortened, is_usable, old_choices, was_shown,
}
import ./store_map { StoreMap }

// The old module's answer.

// There's an offer for each point, and each of its boxes is large enough for its text.
pub spec fn all_fit(offers: [Offer], map: StoreMap) -> Bool {
  offers.size == map.points.size and every point, offer in offers {
    every proposal in offer.proposals {
      fits_text(proposal.box, map.points[point], proposal.is_short)
    }
  }
}

// The old module kept the rules itself.
pub spec fn is_valid_answer(offers: [Offer], map: StoreMap) -> Bool {
  all_fit(offers, map) and cover_nothing(old_choices(offers), map, offers)
}

// The total priority that the old module achieved, going by its own answer.
pub spec fn priority_taken(offers: [Offer], map: StoreMap) -> Int {
  range_list(0, offers.size).sum(point => {
    if offers.get(point) is some(offer) and offer.taken is not none {
      priority_of(point, map)
    } else {
      0
    }
  })
}

// The layout shows the labels that the old module placed, and omits the rest.
pub spec fn is_old_layout(layout: Layout, offers: [Offer]) -> Bool {
  layout.labels.size == offers.count(offer => offer.taken is not none)
    and (every label in layout.labels { label.point < offers.size })
    and every point, offer in offers {
      is_shown(point, layout.labels) == (offer.taken is not none)
        and layout.omitted.has(point) == (offer.taken is none)
    }
}

// Where the labels are.

// The label has its point's name, and a box that was proposed for it.
pub spec fn was_offered(label: Label, map: StoreMap, offers: [Offer]) -> Bool {
  label.point < map.points.size
    and is_named_for(label, map.points[label.point])
    and label.point < offers.size
    and offers[label.point].proposals.has(proposal_of(label))
}

pub spec fn lists_each_once(layout: Layout, map: StoreMap) -> Bool {
  layout.labels.size + layout.omitted.size == map.points.size
    and every point in 0..map.points.size {
      layout.labels.count(label => label.point == point)
          + layout.omitted.count(each => each == point)
        == 1
    }
}

// The labels are just those that were chosen.
pub spec fn are_as_chosen(labels: [Label], choices: [Size?], offers: [Offer]) -> Bool {
  (every point, choice in choices { choice is none or is_shown(point, labels) })
    and every label in labels {
      choices.get(label.point) is some(some(index))
        and offers.get(label.point) is some(offer)
        and offer.proposals.get(index) == proposal_of(label)
    }
}

// The edge, a marker or another point's label is in the way.
pub spec fn is_blocked(box: Rect, point: Int, map: StoreMap, labels: [Label]) -> Bool {
  not is_usable(box, map)
    or any label in labels { label.point != point and not are_apart(box, label.box) }
}

// Each box that comes before the label's is blocked.
pub spec fn has_first_free_box(
  label: Label,
  map: StoreMap,
  offers: [Offer],
  labels: [Label],
) -> Bool {
  offer = offers.get(label.point) else return false
  point = map.points.get(label.point) else return false
  any index, proposal in offer.proposals {
    proposal == proposal_of(label) and every other, earlier in offer.proposals {
      if comes_before(other, index, offer, point) {
        is_blocked(earlier.box, label.point, map, labels)
      }
    }
  }
}

// The label is in its preferred position, or else that's blocked for the name that it shows, and
// for the full one.
pub spec fn has_preferred_position_if_free(
  label: Label,
  map: StoreMap,
  offers: [Offer],
  labels: [Label],
) -> Bool {
  offer = offers.get(label.point) else return false
  point = map.points.get(label.point) else return false
  point.preferred_position == label.position or every proposal in offer.proposals {
    if point.preferred_position == proposal.position and (label.is_short or not proposal.is_short) {
      is_blocked(proposal.box, label.point, map, labels)
    }
  }
}

// Why a name is omitted.

// Every box that's offered to these points is blocked.
pub spec fn are_crowded_out(
  points: [Size],
  map: StoreMap,
  offers: [Offer],
  labels: [Label],
) -> Bool {
  every point in points {
    point < offers.size
      and every proposal in offers[point].proposals { is_blocked(proposal.box, point, map, labels) }
  }
}

// The label could move to another free box for the text that it shows, and so leave room for `box`.
pub spec fn can_move_over_in_labels(
  box: Rect,
  label: Label,
  map: StoreMap,
  offers: [Offer],
  labels: [Label],
) -> Bool {
  offer = offers.get(label.point) else return false
  not is_blocked(box, label.point, map, labels) and any other in offer.proposals {
    other.is_short == label.is_short
      and not is_blocked(other.box, label.point, map, labels)
      and are_apart(other.box, box)
  }
}

// No single label could move over for any of the point's boxes, full or short.
pub spec fn none_can_move_over_in_labels(
  point: Int,
  map: StoreMap,
  offers: [Offer],
  labels: [Label],
) -> Bool {
  offer = offers.get(point) else return false
  every proposal in offer.proposals {
    every label in labels {
      not can_move_over_in_labels(proposal.box, label, map, offers, labels)
    }
  }
}

// The point couldn't take a full box from a gained label of no higher priority, since something
// else is in the way too.
pub spec fn cannot_take_back_in_labels(
  point: Int,
  map: StoreMap,
  offers: [Offer],
  labels: [Label],
) -> Bool {
  offer = offers.get(point) else return false
  every label in labels {
    if not was_shown(label.point, offers)
        and priority_of(label.point, map) <= priority_of(point, map) {
      every proposal in offer.proposals {
        proposal.is_short or is_blocked(proposal.box, label.point, map, labels)
      }
    }
  }
}

// How good a layout is.

pub spec fn count_of_choices(choices: [Size?], count: Int) -> Int {
  range_list(0, count).count(point => choices.get(point) is some(some(_)))
}

pub spec fn count_shortened(choices: [Size?], offers: [Offer], count: Int) -> Int {
  range_list(0, count).count(point => is_shortened(point, choices, offers))
}

// The labels have just the priority, the count and the number shortened that these choices do.
pub spec fn score_as(labels: [Label], choices: [Size?], map: StoreMap, offers: [Offer]) -> Bool {
  priority_shown(labels, map) == priority_placed(choices, map, offers.size)
    and labels.size == count_of_choices(choices, offers.size)
    and labels.count(label => label.is_short) == count_shortened(choices, offers, offers.size)
}

// Better means more priority, or else more labels, or else fewer that are shortened.
pub spec fn does_no_better(
  choices: [Size?],
  offers: [Offer],
  labels: [Label],
  map: StoreMap,
) -> Bool {
  priority = priority_placed(choices, map, choices.size)
  count = count_of_choices(choices, choices.size)
  if priority != priority_shown(labels, map) { return priority < priority_shown(labels, map) }
  if count != labels.size { return count < labels.size }
  count_shortened(choices, offers, choices.size) >= labels.count(label => label.is_short)
}

// No choice of the proposals that keeps the rules does better.
pub spec fn is_the_best(labels: [Label], map: StoreMap, offers: [Offer]) -> Bool {
  every other: List<Size?> {
    if cover_nothing(other, map, offers) { does_no_better(other, offers, labels, map) }
  }
}
