// Improves a tangle's layout by following the consequences of each position.
//
// A chain puts a label in a spot and evicts whatever was in the way. It then takes the best spot
// that those evictions opened up, which may evict others, and so on. At the end it's rewound to its
// best moment, so the layout never gets worse. Ties are kept, which lets labels drift until room
// appears.
import random
import ./collisions { Collisions, Spot, Worth }

const max_chain_length = 10
const max_rounds = 30
const max_idle_rounds = 8

type Board {
  graph: read Collisions,
  is_placed: List<Bool>,
  gain: List<Worth>,  // each spot's worth, less that of its placed rivals
  total: Worth = 0,
  chain: Int = 0,        // the number of the current chain
  barred_in: List<Int>,  // the last chain that placed this spot or a rival, which it mustn't undo
}

// Returns a layout that's worth at least as much as the tangle's incumbents. The same tangle always
// gets the same layout.
pub fn improve(tangle: Collisions) -> List<Spot> {
  var board = Board.of(tangle), rng = random.new(1), idle_rounds = 0
  ceiling = tangle.worth_of_every_label()
  for _ in 0..max_rounds {
    before = board.total
    for start in 0..tangle.spots.size {
      if board.total == ceiling { return board.layout() }
      if not board.is_placed[start] { board.follow_chain(start, edit rng) }
    }

    idle_rounds = if board.total == before { idle_rounds + 1 } else { 0 }
    if idle_rounds == max_idle_rounds { break }
  }

  board.layout()
}

fn Board.of(graph: Collisions) -> Board {
  var board = Board {
    graph,
    is_placed: List.filled(graph.spots.size, false),
    gain: graph.spots.map(spot => spot.worth),
    barred_in: List.filled(graph.spots.size, 0),
  }

  for id, spot in graph.spots {
    if spot.is_incumbent { board.toggle(id) }
  }

  board
}

fn Board.layout(self) -> List<Spot> {
  var spots = List<Spot>()
  for id, spot in @graph.spots {
    if @is_placed[id] { spots.push(spot) }
  }

  spots
}

fn Board.toggle(edit self, id: Size) {
  @is_placed[id] = not @is_placed[id]
  change = if @is_placed[id] { @graph.spots[id].worth } else { -@graph.spots[id].worth }
  @total += change
  for rival in @graph.rivals(id) { @gain[rival] -= change }
}

fn Board.follow_chain(edit self, start: Size, edit rng: random.Rng) {
  @chain += 1
  var toggled = List<Size>(), openings = List<u32>(), next = start
  var best_total = @total, best_length = 0
  for _ in 0..max_chain_length {
    @place(next, edit toggled, edit openings)
    if @total >= best_total {
      best_total = @total
      best_length = toggled.size
    }

    openings.retain(id => @barred_in[id] != @chain)
    next = @best_of(openings, edit rng) else break

    // There's nothing to make up for.
    if best_length == toggled.size and @gain[next] <= 0 { break }
  }

  for id in toggled[best_length..] { @toggle(id) }
}

// Places a spot and evicts its rivals. Their own rivals become openings.
fn Board.place(edit self, id: Size, edit toggled: List<Size>, edit openings: List<u32>) {
  graph = @graph
  for rival in graph.rivals(id) {
    @barred_in[rival] = @chain
    if @is_placed[rival] {
      @toggle(rival)
      toggled.push(rival)
      openings.extend(graph.rivals(rival))
    }
  }

  @barred_in[id] = @chain
  @toggle(id)
  toggled.push(id)
}

// The opening that gains most. Ties are broken at random, so that rounds differ.
fn Board.best_of(self, openings: [u32], edit rng: random.Rng) -> Size? {
  var best = Size(try openings.first()), ties = 1
  for id in openings[1..] {
    if @gain[id] > @gain[best] {
      (best, ties) = (id, 1)
    } else if @gain[id] == @gain[best] {
      ties += 1
      if rng.below(ties) == 0 { best = id }
    }
  }

  best
}
