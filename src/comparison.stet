// Lays a map out both ways, and checks both answers.
import ./layout {
  BadLabel, Label, Layout, are_legible, follows, is_in_order, is_legible, is_shown, priority_placed,
  priority_shown,
}
import ./old_module { Offer, OldModule, Proposal, without_short_boxes }
import ./report_spec {
  all_fit, are_as_chosen, are_crowded_out, cannot_take_back_in_labels, count_of_choices,
  count_shortened, does_no_better, has_first_free_box, is_old_layout, is_the_best, is_valid_answer,
  lists_each_once, none_can_move_over_in_labels, priority_taken, score_as, was_offered,
}
import ./search { Outcome, Progress }
import ./search_spec {
  cannot_take_back_in_choices, cover_nothing, is_shortened, is_unbeatable,
  none_can_move_over_in_choices, old_choices, take_first_free, was_shown, worth_of_choices,
}
import ./store_map { StoreMap }

part promises, proofs/comparison

pub data Comparison {
  offers: List<Offer>,
  old_layout: Layout,
  new_layout: Layout,
  progress: Progress,
}

pub type Failure =
  | old_module_failed(Text)
  | wrong_offer_count(Size)
  | bad_old_label(BadLabel)
  | bad_new_label(BadLabel)
  | worse_than_old

pub Failure is Shown {
  fn text(self) -> Text {
    match self {
      :old_module_failed(message) => "the old module failed: {message}"
      :wrong_offer_count(count) =>
        "the old module answered for the wrong number of points ({count})"
      :bad_old_label(bad) => "the old module's label for points[{bad.point}] {bad.fault.text}"
      :bad_new_label(bad) =>
        "a bug in the search: its label for points[{bad.point}] {bad.fault.text}"
      :worse_than_old => "a bug in the search: it did worse than the old module"
    }
  }
}

pub fn compare(map: StoreMap) -> Comparison {
  // Only the old module can make it fail.
  claim OldModule.place called
  claim every OldModule.place(_) returned offers { succeeds == is_valid_answer(offers, map) }

  claim if succeeds {
    any OldModule.place(asked) returned offers { asked == map and offers == result.offers }
  }

  claim if succeeds {
    is_in_order(result.old_layout) and is_in_order(result.new_layout)
  }

  claim if succeeds { is_old_layout(result.old_layout, result.offers) }
  claim if succeeds { is_legible(result.new_layout.labels, map) }
  claim if succeeds { lists_each_once(result.new_layout, map) }
  claim if succeeds {
    every label in result.new_layout.labels { was_offered(label, map, result.offers) }
  }

  claim if succeeds {
    priority_shown(result.old_layout.labels, map) == priority_taken(result.offers, map)
  }

  claim if succeeds {
    priority_shown(result.new_layout.labels, map) >= priority_taken(result.offers, map)
  }

  claim if succeeds {
    are_crowded_out(result.new_layout.omitted, map, result.offers, result.new_layout.labels)
  }

  claim if succeeds {
    every label in result.new_layout.labels {
      has_first_free_box(label, map, result.offers, result.new_layout.labels)
    }
  }

  claim if succeeds {
    every point in result.new_layout.omitted {
      none_can_move_over_in_labels(point, map, result.offers, result.new_layout.labels)
    }
  }

  claim if succeeds and not map.has_preferences() {
    every point in result.new_layout.omitted {
      if was_shown(point, result.offers) {
        cannot_take_back_in_labels(point, map, result.offers, result.new_layout.labels)
      }
    }
  }

  claim if succeeds and result.progress.is_best_possible {
    is_the_best(result.new_layout.labels, map, result.offers)
  }

  claim if succeeds {
    any search.choose(searched, given) returned outcome {
      searched == map
        and given == result.offers
        and score_as(result.new_layout.labels, outcome.choices, map, given)
        and are_as_chosen(result.new_layout.labels, outcome.choices, given)
        and result.progress == outcome.progress
    }
  }

  offers = old_module.ask(map) catch e { fail Failure.old_module_failed(e.message) }
  if offers.size != map.points.size { fail Failure.wrong_offer_count(offers.size) }
  check_sizes(map, offers)

  old_layout = Layout.checked(map, look_up(offers, offers.map(offer => offer.taken))) catch bad {
    fail Failure.bad_old_label(bad)
  }

  prove is_old_layout(old_layout, offers)
  Outcome { choices, progress } = search.choose(map, offers)
  proof priority_outweighs_count(choices, old_choices(offers), map, offers)
  new_layout = accept(map, offers, old_layout, choices)
  proof from_choices_to_labels(new_layout, choices, look_up(offers, choices), map, offers)
  proof omitted_for_a_reason(new_layout.labels, choices, map, offers)
  prove if progress.is_best_possible { is_the_best(new_layout.labels, map, offers) } by {
    from_worth_to_score(new_layout.labels, choices, map, offers)
  }

  Comparison { offers, old_layout, new_layout, progress }
}

// The search may choose any proposal, and not just those that the old module took.
fn check_sizes(map: StoreMap, offers: [Offer]) {
  require offers.size == map.points.size
  claim succeeds == all_fit(offers, map)

  for point, offer in offers {
    if not offer.proposals.all(
      proposal => map.points[point].fits_in(proposal.box, proposal.is_short)
    ) {
      fail Failure.bad_old_label(BadLabel { point, fault: :too_small })
    }
  }
}

// Makes a layout of the search's choices, if it's legible and no worse than the old one.
fn accept(map: StoreMap, offers: [Offer], old_layout: Layout, choices: [Size?]) -> Layout {
  new_layout = Layout.checked(map, look_up(offers, choices)) catch bad {
    fail Failure.bad_new_label(bad)
  }

  if new_layout.total_priority(map) < old_layout.total_priority(map) { fail Failure.worse_than_old }
  new_layout
}

fn look_up(offers: [Offer], choices: [Size?]) -> List<Proposal?> {
  require choices.size == offers.size
  claim are_looked_up(result, choices, offers)
  claim result.count(proposal => proposal is not none) == count_of_choices(choices, offers.size)
  claim result.count(proposal => proposal?.is_short == true)
    == count_shortened(choices, offers, offers.size)
  claim every map: StoreMap {
    if all_fit(offers, map) {
      are_legible(result, map) == cover_nothing(choices, map, offers)
    }
  }

  claim every map: StoreMap {
    priority_placed(result, map, offers.size) == priority_placed(choices, map, offers.size)
  }

  List<Proposal?>.filled_by(offers.size, point => offers[point].proposals[try choices[point]])
}
