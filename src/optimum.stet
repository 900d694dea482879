// What the best layout of some spots is worth, for the claims behind `is_best_possible`. None of
// this is built.
import ./collisions { Collisions, Spot }
import ./search_spec { are_among, clash, is_among, is_layout_of, is_same, worth_of_spots }

pub spec fn optimum(spots: [Spot]) -> Int {
  opaque

  claim result >= 0

  worth_of_spots(optimal_layout(spots))
}

// Tries each spot both ways.
pub spec fn optimal_layout(spots: [Spot]) -> [Spot] {
  opaque

  decreases spots.size
  claim is_layout_of(result, spots)

  last = spots.last() else return []
  rest = spots[..spots.size - 1]
  without = optimal_layout(rest)
  including = optimal_layout(rest.filter(spot => not clash(last, spot))) + [last]
  if worth_of_spots(including) > worth_of_spots(without) { including } else { without }
}

pub proof fn none_is_better(layout: [Spot], spots: [Spot]) {
  require is_layout_of(layout, spots)
  decreases spots.size
  claim worth_of_spots(layout) <= optimum(spots)

  last = spots.last() else return
  rest = spots[..spots.size - 1]
  if layout.find_where(spot => is_same(spot, last)) is some(at) {
    none_is_better(layout.without(at), rest.filter(spot => not clash(last, spot)))
  } else {
    none_is_better(layout, rest)
  }
}

pub proof fn more_spots_never_hurt(few: [Spot], spots: [Spot]) {
  require are_among(few, spots)
  claim optimum(few) <= optimum(spots)

  none_is_better(optimal_layout(few), spots)
}

pub proof fn at_most_both_parts(spots: [Spot], these: [Spot], those: [Spot]) {
  require every spot in spots { is_among(spot, these) or is_among(spot, those) }
  claim optimum(spots) <= optimum(these) + optimum(those)

  best = optimal_layout(spots)
  filter_sum(best, spot => is_among(spot, these), spot => spot.worth)
  none_is_better(best.filter(spot => is_among(spot, these)), these)
  none_is_better(best.filter(spot => not is_among(spot, these)), those)
}

// The best layout either lacks the pivot, or has it along with spots that don't clash with it.
pub proof fn with_or_without(spots: [Spot], pivot: Spot, others: [Spot], compatible: [Spot]) {
  require every spot in spots { is_same(spot, pivot) or is_among(spot, others) }
  require every spot in spots { clash(pivot, spot) or is_among(spot, compatible) }
  claim optimum(spots) <= max(optimum(others), pivot.worth + optimum(compatible))

  best = optimal_layout(spots)
  if best.find_where(spot => is_same(spot, pivot)) is some(at) {
    none_is_better(best.without(at), compatible)
  } else {
    none_is_better(best, others)
  }
}

pub spec fn optimum_in(tangles: [Collisions]) -> Int {
  tangles.sum(tangle => optimum(tangle.spots))
}

pub proof fn at_most_all_parts(spots: [Spot], tangles: [Collisions]) {
  require every spot in spots {
    any tangle in tangles { is_among(spot, tangle.spots) }
  }

  decreases tangles.size
  claim optimum(spots) <= optimum_in(tangles)

  last = tangles.last() else return
  others = spots.filter(spot => not is_among(spot, last.spots))
  at_most_all_parts(others, tangles[..tangles.size - 1])
  at_most_both_parts(spots, last.spots, others)
}

// A layout has at most one spot for each point, so it's worth no more than all of their labels.
pub proof fn at_most_every_label(spots: [Spot], labels: [MapEntry<Size, i128>]) {
  require every label in labels { label.value >= 0 }
  require every spot in spots {
    any label in labels { label.key == spot.point and label.value >= spot.worth }
  }

  decreases labels.size
  claim optimum(spots) <= labels.sum(label => label.value)

  last = labels.last() else return
  own = spots.filter(spot => spot.point == last.key and spot.worth <= last.value)
  others = spots.filter(spot => spot.point != last.key or spot.worth > last.value)
  at_most_every_label(others, labels[..labels.size - 1])
  at_most_one(own, last.value)
  at_most_both_parts(spots, own, others)
}

pub proof fn at_most_one(spots: [Spot], worth: Int) {
  require worth >= 0,
    every a in spots {
      a.worth <= worth and every b in spots { a.point == b.point }
    }

  claim optimum(spots) <= worth

  best = optimal_layout(spots)
  if best.size > 1 { prove clash(best[0], best[1]) }
}
