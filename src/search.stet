// Chooses among the old module's proposals. Nothing here is trusted: comparison.stet checks the
// answer.
import parallel
import ./chains
import ./collisions { Collisions, Spot }
import ./exhaustive
import ./old_module { Offer }
import ./safe_choices { Settlement }
import ./search_spec { cover_nothing, old_choices }
import ./store_map { StoreMap }
import ./tidy

// Ordinary crowds stay below this, since their markers rule out most proposals.
const max_better_rivals = 100

pub data Progress {
  safe_choices: Size,  // the labels that were settled with no search
  tangles: Size,
  solved_tangles: Size,    // those whose layout is known to be their best
  is_best_possible: Bool,  // whether no other choice of proposals would be worth more
}

// `choices` has the index of the proposal that each point gets.
pub data Outcome { choices: List<Size?>, progress: Progress }

pub fn choose(map: StoreMap, offers: [Offer]) -> Outcome {
  require offers.size == map.points.size
  proved require cover_nothing(old_choices(offers), map, offers)
  claim if result.progress.is_best_possible {
    result.progress.solved_tangles == result.progress.tangles
  }

  spots = collisions.usable_spots(map, offers)
  contenders = collisions.without_long_shots(spots, max_better_rivals)
  is_complete = contenders.size == spots.size
  Settlement { settled, tangles } = safe_choices.settle(Collisions.of(contenders))
  solutions = parallel.map(tangles, tangle => untangle(tangle))

  var choices = List<Size?>.filled(offers.size, none)
  for spot in settled + solutions.flat_map(solution => solution.layout) {
    choices[spot.point] = spot.proposal
  }

  tidy.tidy(spots, edit choices)

  progress = Progress {
    safe_choices: settled.size,
    tangles: tangles.size,
    solved_tangles: solutions.count(solution => solution.is_best),
    is_best_possible: is_complete and solutions.all(solution => solution.is_best),
  }

  Outcome { choices, progress }
}

data Solution { layout: List<Spot>, is_best: Bool }

fn untangle(tangle: Collisions) -> Solution {
  improved = chains.improve(tangle)
  best = exhaustive.best_layout(tangle, improved) catch _ {
    return Solution { layout: improved, is_best: false }
  }

  Solution { layout: best, is_best: true }
}
