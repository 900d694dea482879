import ./old_module { OldModule }
import ./plain_search { span }
import ./samples { Sketch, branch, sketched_map }

fn spots_of(map: StoreMap) -> List<Spot> {
  offers = OldModule.place(map)
  usable_spots(map, offers, offers.map(offer => offer.taken))
}

test "a proposal isn't usable if it's off the map or on a marker" {
  points = [branch("Edge", 10, 50), branch("Neighbor", 30, 38)]
  map = StoreMap { width: 200, height: 100, points }
  spots = spots_of(map).filter(spot => spot.point == 0)
  expect spots.map(spot => (spot.proposal, spot.is_incumbent)) == [(2, true), (4, false)]
}

test "more labels never outweigh more priority, but they break a tie" {
  expect worth_of(1) > worth_of(0) * 1_000_000_000
  expect worth_of(1) * 2 > worth_of(2)
}

test "fewer short names never outweigh a label, but they break a tie" {
  expect worth_of(0, is_short: true) * 1_000_000_000 > worth_of(0) * 999_999_999
  expect worth_of(1, is_short: true) > worth_of(0) * 1_000_000_000
  expect worth_of(1) > worth_of(1, is_short: true)
}

test "the most that a point can add is the worth of its full name" {
  full = span(0, 0, 10)
  short = Spot { ..full, proposal: 1, worth: worth_of(1, is_short: true) }
  spots: List<Spot> = each([full, short], [short, full])
  expect Collisions.of(spots).worth_of_every_label() == full.worth
}

fn expect_exact_edges(graph: Collisions) {
  for a, first in graph.spots {
    var rivals = List<u32>()
    for b, second in graph.spots {
      is_rival = a != b and (first.point == second.point or first.box.overlaps(second.box))
      expect graph.are_rivals(a, b) == is_rival
      if is_rival { rivals.push(u32(b)) }
    }

    expect graph.rivals(a) == rivals
  }
}

test "spots are rivals just if they overlap or share a point, however the graph is cut" (
  sketches: List<Sketch>,
) {
  map = sketched_map(sketches)
  graph = Collisions.of(spots_of(map))
  expect_exact_edges(graph)

  corners = graph.only(graph.spots.map(spot => spot.proposal < 4))
  expect corners.spots == graph.spots.filter(spot => spot.proposal < 4)
  expect_exact_edges(corners)

  tangles = graph.tangles()
  expect tangles.flat_map(tangle => tangle.spots).sorted_by(spot => (spot.point, spot.proposal))
    == graph.spots
  for tangle in tangles { expect_exact_edges(tangle) }
}

test "branches that are far apart are in separate tangles" {
  points = [branch("A", 50, 50), branch("Far", 300, 50), branch("B", 120, 50)]
  map = StoreMap { width: 400, height: 100, points }
  tangles = Collisions.of(spots_of(map)).tangles()
  expect tangles.map(tangle => Set.of(tangle.spots.map(spot => spot.point)).keys()) == [[0, 2], [1]]
}

test "a heap keeps its best spots and its incumbent" {
  incumbent = Spot { ..span(0, 0, 10, 1), is_incumbent: true }
  (wide, narrow, important, apart) =
    (span(1, 0, 20, 2), span(2, 0, 10, 2), span(3, 0, 30, 3), span(4, 50, 60, 0))
  expect without_long_shots([incumbent, wide, narrow, important, apart], limit: 2)
    == [incumbent, narrow, important, apart]
}
