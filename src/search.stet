// Chooses among the old module's proposals. The claims on `choose` show that the answer always
// passes the checks in comparison.stet.
import parallel
import ./chains
import ./collisions { Collisions, Spot, Worth, worth_of }
import ./exhaustive
import ./old_module { Offer, are_full_boxes_of, without_short_boxes }
import ./optimum { more_spots_never_hurt, none_is_better, optimum }
import ./safe_choices { Settlement }
import ./search_spec {
  are_separate, are_sound, are_the_usable_spots, cannot_take_back_in_choices,
  cannot_take_back_in_spots, chosen_box, cover_nothing, has_room_without, is_blocked_without,
  is_chosen, is_genuine, is_layout_of, is_no_better, is_tidied, is_unbeatable, keep_every_name,
  none_can_move_over_in_choices, none_can_move_over_in_spots, old_choices, take_first_free,
  total_shown, was_shown, worth_if_chosen, worth_of_choices, worth_of_spots, worth_shown,
  worth_to_beat,
}
import ./store_map { StoreMap }
import ./tidy

part proofs/search

// Ordinary crowds stay below this, since their markers rule out most proposals.
const max_better_rivals = 100

pub data Progress {
  safe_choices: Size,  // the labels that were settled with no search
  tangles: Size,
  solved_tangles: Size,    // those whose layout is known to be their best
  is_best_possible: Bool,  // whether no other choice of proposals would be worth more
}

// `choices` has the index of the proposal that each point gets.
pub data Outcome { choices: List<Size?>, progress: Progress }

pub fn choose(map: StoreMap, offers: [Offer]) -> Outcome {
  require offers.size == map.points.size, offers.size < 1 << 32
  proved require cover_nothing(old_choices(offers), map, offers)
  claim cover_nothing(result.choices, map, offers)
  claim take_first_free(result.choices, map, offers)
    and none_can_move_over_in_choices(result.choices, map, offers)
  claim worth_of_choices(result.choices, map, offers, offers.size)
    >= worth_of_choices(old_choices(offers), map, offers, offers.size)
  claim if result.progress.is_best_possible { is_unbeatable(result.choices, map, offers) }
  claim if result.progress.is_best_possible {
    result.progress.solved_tangles == result.progress.tangles
  }

  claim if not map.has_preferences() {
    every point in 0..offers.size {
      cannot_take_back_in_choices(point, result.choices, map, offers)
    }
  }

  if not map.has_short_names() {
    return search(map, offers, offers.map(offer => offer.taken)).outcome
  }

  // More boxes can lead the search astray in a crowd. So the layout to beat is the very one that
  // the map gets without its short names.
  add_short_names(map, offers, search_in_full(map, offers))
}

// How an outcome compares with the choices that were made `before` any preference was followed.
pub spec fn Outcome.keeps_up_with(self, before: [Size?], map: StoreMap, offers: [Offer]) -> Bool {
  may_drop_names = map.has_short_names() and not @progress.is_best_possible
  is_tidied(@choices, before, before, map, offers)
    and (may_drop_names or keep_every_name(before, @choices, offers))
}

// `before_preferences` has the choices that the same search makes if no point has a preference.
data Found { outcome: Outcome, before_preferences: List<Size?> }

// Searches the map as it would be with no short names.
fn search_in_full(map: StoreMap, offers: [Offer]) -> Found {
  require offers.size == map.points.size, offers.size < 1 << 32
  proved require cover_nothing(old_choices(offers), map, offers)
  claim cover_nothing(result.before_preferences, map, offers)
  claim cover_nothing(result.outcome.choices, map, offers)
  claim worth_of_choices(result.before_preferences, map, offers, offers.size)
    >= worth_of_choices(old_choices(offers), map, offers, offers.size)

  (full_map, full_offers) = (map.without_short_names(), without_short_boxes(offers))
  taken = offers.map(offer => offer.taken)
  proof same_with_short_names(taken, full_map, full_offers, map, offers)
  found = search(full_map, full_offers, taken)
  proof same_with_short_names(found.before_preferences, full_map, full_offers, map, offers)
  proof same_with_short_names(found.outcome.choices, full_map, full_offers, map, offers)
  found
}

// Searches again with every box, from what was found with just the full ones.
fn add_short_names(map: StoreMap, offers: [Offer], in_full: Found) -> Outcome {
  require offers.size == map.points.size, offers.size < 1 << 32
  proved require map.has_short_names() and cover_nothing(in_full.before_preferences, map, offers)
  proved require cover_nothing(in_full.outcome.choices, map, offers)
  claim take_first_free(result.choices, map, offers)
  claim worth_of_choices(result.choices, map, offers, offers.size)
    >= worth_of_choices(in_full.outcome.choices, map, offers, offers.size)
  claim {
    found = search(map, offers, in_full.before_preferences)
    result.keeps_up_with(found.before_preferences, map, offers)
  }

  Found { outcome, before_preferences } = search(map, offers, in_full.before_preferences)
  rival = in_full.outcome.choices
  if worth(rival, map, offers) <= worth(outcome.choices, map, offers) { return outcome }

  // Following preferences left room for more names, and that room was worth more in the layout
  // without short names. So that layout is used, though it may drop or shorten a name far away.
  choices = follow_preferences(map, offers, rival, promised: before_preferences)
  Outcome { choices, progress: outcome.progress }
}

// Improves on `start`, and then follows the preferences. `improve` never sees them, so they can't
// lead it to a worse layout.
fn search(map: StoreMap, offers: [Offer], start: [Size?]) -> Found {
  require offers.size == map.points.size, offers.size < 1 << 32
  proved require cover_nothing(start, map, offers)
  claim cover_nothing(result.before_preferences, map, offers)
  claim worth_of_choices(result.before_preferences, map, offers, offers.size)
    >= worth_of_choices(start, map, offers, offers.size)
  claim is_tidied(result.outcome.choices, result.before_preferences, [], map, offers)

  if not map.has_preferences() {
    outcome = improve(map, offers, start)
    return Found { before_preferences: outcome.choices, outcome }
  }

  indifferent_map = map.without_preferences()
  proof same_with_preferences(indifferent_map, map, offers)
  Outcome { choices, progress } = improve(indifferent_map, offers, start)
  Found {
    outcome: Outcome { choices: follow_preferences(map, offers, choices), progress },
    before_preferences: choices,
  }
}

// Moves each label to its preferred position if that's free, and lets others use the room it
// leaves. That drops no name, unless a lost one that `promised` shows takes its room back.
fn follow_preferences(
  map: StoreMap,
  offers: [Offer],
  start: [Size?],
  promised: [Size?] = [],
) -> List<Size?> {
  require offers.size == map.points.size
  proved require cover_nothing(start, map, offers)
  claim is_tidied(result, start, promised, map, offers)

  tidied(start, promised, collisions.usable_spots(map, offers, start), proof_only(map), offers)
}

// Runs the last pass. It owes a name its room if both the old module and `promised` show it.
fn tidied(
  take choices: List<Size?>,
  promised: [Size?],
  spots: [Spot],
  map: ProofOnly<StoreMap>,
  offers: [Offer],
) -> List<Size?> {
  proved require offers.size == map.points.size and choices.size == offers.size
  proved require are_the_usable_spots(spots, map, offers) and are_sound(choices, spots)
  claim is_tidied(result, old choices, promised, map, offers)

  is_owed = List.filled_by(
    offers.size,
    point => offers[point].taken is not none and promised.get(point) is some(some(_)),
  )

  proof same_worth(choices, spots, map, offers)
  tidy.tidy(spots, is_owed, edit choices)
  proof same_worth(choices, spots, map, offers)
  proof from_spots_to_boxes(choices, spots, map, offers)
  proof move_over_from_spots_to_choices(choices, spots, map, offers)
  proof take_back_from_spots_to_choices(choices, is_owed, spots, map, offers)
  choices
}

fn worth(choices: [Size?], map: StoreMap, offers: [Offer]) -> Worth {
  claim result == worth_of_choices(choices, map, offers, choices.size)

  var total: Worth = 0
  for point, choice in choices {
    index = choice else continue
    total += worth_of(map.points[point].priority, offers[point].proposals[index].is_short)
  }

  total
}

// Searches among all the proposals, for choices that are worth at least as much as `start`.
fn improve(map: StoreMap, offers: [Offer], start: [Size?]) -> Outcome {
  require offers.size == map.points.size, offers.size < 1 << 32
  proved require cover_nothing(start, map, offers)
  claim cover_nothing(result.choices, map, offers)
  claim take_first_free(result.choices, map, offers)
    and none_can_move_over_in_choices(result.choices, map, offers)
  claim worth_of_choices(result.choices, map, offers, offers.size)
    >= worth_of_choices(start, map, offers, offers.size)
  claim every point in 0..offers.size {
    cannot_take_back_in_choices(point, result.choices, map, offers)
  }

  claim if result.progress.is_best_possible { is_unbeatable(result.choices, map, offers) }
  claim if result.progress.is_best_possible {
    result.progress.solved_tangles == result.progress.tangles
  }

  spots = collisions.usable_spots(map, offers, start)
  contenders = collisions.without_long_shots(spots, max_better_rivals)
  is_complete = contenders.size == spots.size
  spec shortlist = contenders
  settlement = safe_choices.settle(Collisions.of(contenders))
  solutions = parallel.map(settlement.tangles, tangle => untangle(tangle))
  layout = join(settlement, solutions, proof_only(shortlist))

  untidy = choices_of(layout, proof_only(map), offers, proof_only(spots))
  choices = tidied(untidy, offers.map(offer => offer.taken), spots, proof_only(map), offers)

  progress = Progress {
    safe_choices: settlement.settled.size,
    tangles: settlement.tangles.size,
    solved_tangles: solutions.count(solution => solution.is_best),
    is_best_possible: is_complete and solutions.all(solution => solution.is_best),
  }

  prove if progress.is_best_possible { is_unbeatable(choices, map, offers) } by {
    more_spots_never_hurt(spots, shortlist)
    optimum_is_unbeatable(choices, spots, map, offers)
  }

  Outcome { choices, progress }
}

data Solution { layout: List<Spot>, is_best: Bool }

spec fn Solution.solves(self, tangle: Collisions) -> Bool {
  is_layout_of(@layout, tangle.spots)
    and worth_of_spots(@layout) >= worth_to_beat(tangle.spots)
    and if @is_best { worth_of_spots(@layout) >= optimum(tangle.spots) }
}

fn untangle(tangle: Collisions) -> Solution {
  claim result.solves(tangle)

  improved = chains.improve(tangle)
  best = exhaustive.best_layout(tangle, improved) catch _ {
    return Solution { layout: improved, is_best: false }
  }

  Solution { layout: best, is_best: true }
}

// The settled spots, with each tangle's layout.
fn join(settlement: Settlement, solutions: [Solution], spots: ProofOnly<List<Spot>>) -> List<Spot> {
  proved require settlement.divides(spots) and solutions.size == settlement.tangles.size
  proved require every at, solution in solutions { solution.solves(settlement.tangles[at]) }
  claim is_layout_of(result, spots) and worth_of_spots(result) >= settlement.worth_to_beat()
  claim if solutions.all(solution => solution.is_best) {
    worth_of_spots(result) >= settlement.optimum()
  }

  spec tangles = settlement.tangles
  var layout = copy settlement.settled
  for at, solution in solutions {
    invariant is_layout_of(layout, spots)
    invariant every later in at..tangles.size { are_separate(layout, tangles[later].spots) }

    layout.extend(solution.layout)
  }

  layout
}

fn choices_of(
  layout: [Spot],
  map: ProofOnly<StoreMap>,
  offers: [Offer],
  spots: ProofOnly<List<Spot>>,
) -> List<Size?> {
  proved require are_the_usable_spots(spots, map, offers) and is_layout_of(layout, spots)
  claim result.size == offers.size and are_sound(result, spots)
  claim worth_of_choices(result, map, offers, offers.size) == worth_of_spots(layout)

  prove every spot in layout { is_genuine(spot, map, offers) }
  var choices = List<Size?>.filled(offers.size, none)
  for at, spot in layout {
    invariant every point, choice in choices {
      choice is none or any done in 0..at {
        layout[done].point == point and choice == layout[done].proposal
      }
    }

    proof one_more_label(choices, spot, map, offers)
    choices[spot.point] = spot.proposal
  }

  choices
}
