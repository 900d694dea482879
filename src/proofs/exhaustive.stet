// The lemmas that show that the cliques' prices cover the best layout.
part of exhaustive

spec fn are_layout_ids(ids: [Int], spots: [Spot]) -> Bool {
  (every id in ids { 0 <= id < spots.size }) and every i, a in ids {
    every j, b in ids { i == j or not clash(spots[a], spots[b]) }
  }
}

spec fn ids_of(layout: [Spot], spots: [Spot]) -> [Int] {
  opaque

  require is_layout_of(layout, spots)
  claim are_layout_ids(result, spots)
  claim sum_at(result, spots.map(spot => spot.worth)) == worth_of_spots(layout)

  layout.map(spot => spots.find_where(other => is_same(spot, other)) else 0)
}

spec fn sum_at(ids: [Int], worths: [Worth]) -> Int { ids.sum(id => worths.get(id) else 0) }

// Paying a clique's price covers no more than that of a layout's worth.
proof fn pays_once(
  ids: [Int],
  clique: [Size],
  price: Int,
  before: [Worth],
  after: [Worth],
  spots: [Spot],
) {
  require are_layout_ids(ids, spots), is_clique(clique, spots), price > 0
  require before.size == spots.size, after.size == spots.size
  require every id, worth in before {
    after[id] == worth - if clique.has(id) { price } else { 0 }
  }

  claim sum_at(ids, after) >= sum_at(ids, before) - price

  if ids.find_where(id => clique.any(member => member == id)) is some(at) {
    sum_differs_at(ids, at, id => after.get(id) else 0, id => before.get(id) else 0)
  }
}
