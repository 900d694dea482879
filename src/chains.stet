// Improves a tangle's layout by following the consequences of each position.
//
// A chain puts a label in a spot and evicts whatever was in the way. It then takes the best spot
// that those evictions opened up, which may evict others, and so on. At the end it's rewound to its
// best moment, so the layout never gets worse. Ties are kept, which lets labels drift until room
// appears.
import random
import ./collisions { Collisions, Spot, Worth }
import ./search_spec { clash, is_layout_of, worth_of_spots, worth_to_beat }

const max_chain_length = 10
const max_rounds = 30
const max_idle_rounds = 8

// Moving a spot visits all its rivals, and each of those starts a chain that moves it again. So a
// spot stays as it is for the rest of a round once its moves have cost this many visits. It takes
// hundreds of rivals to get there.
const max_visits_per_spot = 1_000_000

type Board {
  graph: read Collisions,
  is_placed: List<Bool>,
  gain: List<Worth>,  // each spot's worth, less that of its placed rivals
  total: Worth = 0,
  chain: Int = 0,        // the number of the current chain
  barred_in: List<Int>,  // the last chain that placed this spot or a rival, which it mustn't undo
}
  claim @is_placed.size == @graph.spots.size
  claim @total == worth_placed(@is_placed, @graph.spots, @graph.spots.size)

// The worth of those that are placed, among the first `count` spots.
spec fn worth_placed(is_placed: [Bool], spots: [Spot], count: Int) -> Int {
  range_list(0, count).sum(id => {
    if is_placed.get(id) == true and spots.get(id) is some(spot) { spot.worth } else { 0 }
  })
}

spec fn has_no_clash(is_placed: [Bool], spots: [Spot]) -> Bool {
  is_placed.size == spots.size and every i, a in spots {
    every j, b in spots {
      if i != j and is_placed[i] and is_placed[j] { not clash(a, b) }
    }
  }
}

// Toggling each of these ids in turn takes `before` to `after`, and also back again.
spec fn leads(toggled: [Size], before: [Bool], after: [Bool]) -> Bool {
  before.size == after.size
    and every id in 0..after.size { (after[id] != before[id]) == (toggled.count_of(id) % 2 == 1) }
}

// Returns a layout that's worth at least as much as the tangle's incumbents. The same tangle always
// gets the same layout.
pub fn improve(tangle: Collisions) -> List<Spot> {
  claim is_layout_of(result, tangle.spots)
  claim worth_of_spots(result) >= worth_to_beat(tangle.spots)

  var board = Board.of(tangle), rng = random.new(1), idle_rounds = 0
  ceiling = tangle.worth_of_every_label()
  for _ in 0..max_rounds {
    // No round ends below the layout to beat.
    invariant board.total >= worth_to_beat(tangle.spots)

    before = board.total
    var visits = List.filled(tangle.spots.size, 0)
    for start in 0..tangle.spots.size {
      if board.total == ceiling { return board.layout() }
      if not board.is_placed[start] { board.follow_chain(start, edit visits, edit rng) }
    }

    idle_rounds = if board.total == before { idle_rounds + 1 } else { 0 }
    if idle_rounds == max_idle_rounds { break }
  }

  board.layout()
}

fn Board.of(graph: Collisions) -> Board {
  claim result.graph.spots == graph.spots and has_no_clash(result.is_placed, graph.spots)
  claim result.total == worth_to_beat(graph.spots)

  var board = Board {
    graph,
    is_placed: List.filled(graph.spots.size, false),
    gain: graph.spots.map(spot => spot.worth),
    barred_in: List.filled(graph.spots.size, 0),
  }

  for id, spot in graph.spots {
    invariant every at, each in graph.spots {
      board.is_placed[at] == (at < id and each.is_incumbent)
    }

    if spot.is_incumbent { board.toggle(id) }
  }

  board
}

fn Board.layout(self) -> List<Spot> {
  proved require has_no_clash(@is_placed, @graph.spots)
  claim is_layout_of(result, @graph.spots) and worth_of_spots(result) == @total

  var spots = List<Spot>()
  for id, spot in @graph.spots {
    invariant every each in spots {
      any done in 0..id { @is_placed[done] and @graph.spots[done] == each }
    }

    invariant worth_of_spots(spots) == worth_placed(@is_placed, @graph.spots, id)

    if @is_placed[id] { spots.push(spot) }
  }

  spots
}

fn Board.toggle(edit self, id: Size) {
  require id < @is_placed.size
  claim @graph.spots == old @graph.spots
  claim @is_placed == (old @is_placed).with_item_at(id, not (old @is_placed)[id])
  claim @total
    == old @total + if @is_placed[id] { @graph.spots[id].worth } else { -@graph.spots[id].worth }

  @is_placed[id] = not @is_placed[id]
  change = if @is_placed[id] { @graph.spots[id].worth } else { -@graph.spots[id].worth }
  @total += change
  for rival in @graph.rivals(id) { @gain[rival] -= change }
}

fn Board.follow_chain(edit self, start: Size, edit visits: [Int], edit rng: random.Rng) {
  proved require has_no_clash(@is_placed, @graph.spots)
  claim @graph.spots == old @graph.spots
  claim has_no_clash(@is_placed, @graph.spots) and @total >= old @total

  @chain += 1
  var toggled = List<Size>(), openings = List<u32>(), next = start
  var best_total = @total, best_length = 0
  spec var best = @is_placed  // the layout at the chain's best moment
  for _ in 0..max_chain_length {
    invariant has_no_clash(best, @graph.spots)
    invariant worth_placed(best, @graph.spots, best.size) == best_total >= old @total
    invariant 0 <= best_length <= toggled.size and leads(toggled[best_length..], best, @is_placed)

    if not @pay_to_place(next, edit visits) { break }
    spec earlier = toggled
    @place(next, edit toggled, edit openings)
    prove toggled[best_length..] == earlier[best_length..] + toggled[earlier.size..]
    prove leads(toggled[best_length..], best, @is_placed)
    if @total >= best_total {
      best_total = @total
      best_length = toggled.size
      spec best = @is_placed
    }

    openings.retain(id => @barred_in[id] != @chain)
    next = @best_of(openings, edit rng) else break

    // There's nothing to make up for.
    if best_length == toggled.size and @gain[next] <= 0 { break }
  }

  @toggle_each(toggled[best_length..])
  prove @is_placed == best
}

// Charges the spot and those that it would evict. Returns false if one of them has to stay as it
// is.
fn Board.pay_to_place(self, id: Size, edit visits: [Int]) -> Bool {
  @pay_to_move(id, edit visits)
    and @graph.rivals(id).all(rival => not @is_placed[rival] or @pay_to_move(rival, edit visits))
}

fn Board.pay_to_move(self, id: Size, edit visits: [Int]) -> Bool {
  if visits[id] >= max_visits_per_spot { return false }
  visits[id] += @graph.rivals(id).size
  true
}

fn Board.toggle_each(edit self, ids: [Size]) {
  claim @graph.spots == old @graph.spots and leads(ids, old @is_placed, @is_placed)

  for id in ids { @toggle(id) }
}

// Places a spot and evicts its rivals. Their own rivals become openings.
fn Board.place(edit self, id: Size, edit toggled: List<Size>, edit openings: List<u32>) {
  proved require has_no_clash(@is_placed, @graph.spots)
  claim @graph.spots == old @graph.spots and has_no_clash(@is_placed, @graph.spots)
  claim (old toggled).is_prefix_of(toggled)
  claim leads(toggled[old toggled.size..], old @is_placed, @is_placed)

  graph = @graph
  for at, rival in graph.rivals(id) {
    invariant @graph.spots == graph.spots and has_no_clash(@is_placed, graph.spots)
    invariant every done in 0..at { not @is_placed[graph.rivals(id)[done]] }
    invariant (old toggled).is_prefix_of(toggled)
    invariant leads(toggled[old toggled.size..], old @is_placed, @is_placed)

    @barred_in[rival] = @chain
    if @is_placed[rival] {
      @toggle(rival)
      toggled.push(rival)
      openings.extend(graph.rivals(rival))
    }
  }

  @barred_in[id] = @chain
  @toggle(id)
  toggled.push(id)
}

// The opening that gains most. Ties are broken at random, so that rounds differ.
fn Board.best_of(self, openings: [u32], edit rng: random.Rng) -> Size? {
  var best = Size(try openings.first()), ties = 1
  for id in openings[1..] {
    if @gain[id] > @gain[best] {
      (best, ties) = (id, 1)
    } else if @gain[id] == @gain[best] {
      ties += 1
      if rng.below(ties) == 0 { best = id }
    }
  }

  best
}
