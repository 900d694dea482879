// Chooses among the old module's proposals. Nothing here is trusted: comparison.stet checks the
// answer.
import parallel
import ./chains
import ./collisions { Collisions }
import ./old_module { Offer }
import ./safe_choices { Settlement }
import ./store_map { StoreMap }

// Returns the index of the proposal that each point gets. The old module's layout has to be
// legible.
pub fn choose(map: StoreMap, offers: [Offer]) -> List<Size?> {
  spots = collisions.usable_spots(map, offers)
  Settlement { settled, tangles } = safe_choices.settle(Collisions.of(spots))
  layouts = parallel.map(tangles, tangle => chains.improve(tangle))

  var choices = List<Size?>.filled(offers.size, none)
  for spot in settled + layouts.flat_map(layout => layout) { choices[spot.point] = spot.proposal }
  choices
}
