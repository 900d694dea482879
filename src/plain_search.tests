// A slow and obvious search to test the real ones against. It goes by geometry, with no graph.
import random
import ./collisions { Spot, Worth, worth_of }
import ./samples { rect }

fn clash(a: Spot, b: Spot) -> Bool { a.point == b.point or a.box.overlaps(b.box) }

pub fn can_coexist(spots: [Spot]) -> Bool {
  for at, spot in spots {
    if spots[..at].any(earlier => clash(earlier, spot)) { return false }
  }

  true
}

// Tries every layout.
pub fn best_worth(spots: [Spot]) -> Worth {
  first = spots.first() else return 0
  rest = spots[1..]
  max(best_worth(rest), first.worth + best_worth(rest.filter(spot => not clash(first, spot))))
}

// Three spots each for eight points, heaped together. With an odd seed, each point's last spot is
// for a short name. The incumbents are a first fit.
pub fn random_spots(seed: u64) -> List<Spot> {
  var rng = random.new(seed), spots = List<Spot>()
  side = rng.between(15, 40)
  for point in 0..8 {
    priority = rng.below(6)
    for proposal in 0..3 {
      worth = worth_of(priority, is_short: proposal == 2 and seed % 2 == 1)
      (left, top) = (rng.below(side), rng.below(side))
      box = rect(left, top, left + rng.between(5, 25), top + rng.between(5, 25))
      var spot = Spot { point, proposal, box, worth, is_incumbent: false }
      spot.is_incumbent = not spots.any(other => other.is_incumbent and clash(other, spot))
      spots.push(spot)
    }
  }

  spots
}

// A spot that spans `left` to `right` on a line.
pub fn span(point: Size, left: Int, right: Int, priority: Int = 1) -> Spot {
  Spot {
    point,
    proposal: 0,
    box: rect(left, 0, right, 1),
    worth: worth_of(priority),
    is_incumbent: false,
  }
}
