// The last pass, which sees every usable spot, even those that the search left out. An omitted
// label takes any room that's left, or that one other label can make by moving over. And the search
// doesn't care which spot a label has, or which of two equal names is shown, but a reader does. So
// each label moves to its first free spot, by `Spot.rank`, and a name that was swapped out for
// nothing comes back.
import ./collisions { Spot, Worth }
import ./layout { are_apart }
import ./search_spec {
  are_distinct, are_sound, cannot_take_back_in_spots, is_blocked_without, is_chosen, is_no_better,
  none_can_move_over_in_spots, total_shown, worth_shown,
}
import ./sheet { Sheet }

part proofs/tidy

// A point's name goes to the spot `to`. Here and in `Kind`, each number is the id of a spot.
data Move { to: Size, kind: Kind }

type Kind =
  | show                                 // The name is omitted, and the spot is free.
  | move_over(label: Size, aside: Size)  // It's omitted, and the label in its way goes to `aside`.
  | take_back(label: Size)               // It's omitted but owed, and that label is dropped.
  | switch(label: Size)                  // It's shown at `label`, and would rather be here.

// What a move is for, most urgent first. Omitted labels lead, so that none loses its room to a
// label that only wants a nicer spot.
type Aim = show | take_back | follow_preference | improve_rank

// When a move is made. Turns compare field by field, and the lowest goes first.
data Turn {
  aim: Int,                // the position of its `Aim`
  negated_worth: Worth,    // so the more important name leads, and its full text before its short
  needs_move_over: Bool,   // so no label moves over for a text that has room as it is
  is_not_preferred: Bool,  // so a preferred position leads
  to: Size,                // so ties go by the order of the points, and then of their proposals
}

Turn is Ordered

data Planned { turn: Turn, move: Move }

// `spots` is every usable spot, and `choices` has the proposal that each point gets. A point whose
// name `is_owed` may take the room of one label that isn't, and that's worth no more.
pub fn tidy(spots: [Spot], is_owed: [Bool], edit choices: [Size?]) {
  require is_owed.size == choices.size
  proved require are_distinct(spots) and are_sound(choices, spots)
  claim are_sound(choices, spots)
  claim total_shown(choices, spots) >= total_shown(old choices, spots)
  claim every spot in spots { is_no_better(spot, spots, choices) }
  claim every spot in spots { cannot_take_back_in_spots(spot, spots, is_owed, choices) }
  claim every spot in spots { none_can_move_over_in_spots(spot, spots, choices) }

  // Only an owed name that was omitted can cost another its label.
  claim if shows_all_owed(old choices, is_owed) {
    every point in 0..choices.size {
      worth_shown(point, choices, spots) >= worth_shown(point, old choices, spots)
    }
  }

  var sheet = sheet_of(spots, choices)
  spec start = sheet
  proof same_labels(sheet, choices)

  // One round should leave nothing to do, but the claims only rely on the one that finds nothing.
  loop {
    invariant is_progress(start, sheet, is_owed)

    moves = find_moves(sheet, is_owed)
    if moves.is_empty() { break }
    follow_through(moves, is_owed, edit sheet)
  }

  for point, slot in sheet.placed { choices[point] = slot.map(id => spots[id].proposal) }

  proof same_labels(sheet, choices)
  proof finished(sheet, is_owed, choices)
}

fn sheet_of(spots: [Spot], choices: [Size?]) -> Sheet {
  proved require are_distinct(spots) and are_sound(choices, spots)
  claim result.spots == spots and are_placed(choices, result)

  var sheet = Sheet.blank(spots, choices.size)
  for id, spot in spots {
    invariant every slot in sheet.placed {
      if slot is some(at) { at < id and is_chosen(spots[at], choices) }
    }

    invariant every at in 0..id {
      if is_chosen(spots[at], choices) { sheet.has_placed(at) }
    }

    if choices[spot.point] == spot.proposal { sheet.put(id) }
  }

  sheet
}

fn find_moves(sheet: Sheet, is_owed: [Bool]) -> List<Move> {
  require is_owed.size == sheet.placed.size
  claim if result.is_empty() {
    every spot in sheet.spots { is_settled(spot, sheet, is_owed) }
  }

  var moves = List<Move>()
  for id in 0..sheet.spots.size {
    if move_to(id, sheet, is_owed) is some(move) { moves.push(move) }
  }

  moves
}

// Returns the move that would put a label in this spot, if there's one worth making.
fn move_to(id: Size, sheet: Sheet, is_owed: [Bool]) -> Move? {
  require id < sheet.spots.size, is_owed.size == sheet.placed.size
  claim if result is some(move) { is_sound(move, sheet, is_owed) }
  claim if result is none { is_settled(sheet.spots[id], sheet, is_owed) }

  spot = sheet.spots[id]
  if sheet.placed[spot.point] is some(current) {
    if not sheet.is_free(id) or sheet.spots[current].rank() <= spot.rank() { return none }
    return Move { to: id, kind: :switch(current) }
  }

  if sheet.is_free(id) { return Move { to: id, kind: :show } }
  blocker = try sheet.only_blocker(id)
  if room_beside(spot, blocker, sheet) is some(aside) {
    return Move { to: id, kind: :move_over(blocker, aside) }
  }

  Spot { point, worth, .. } = sheet.spots[blocker]
  if is_owed[spot.point] and not is_owed[point] and worth <= spot.worth {
    return Move { to: id, kind: :take_back(blocker) }
  }

  none
}

// The first free spot that a label could move to, to be clear of `wanted` without being shortened.
fn room_beside(wanted: Spot, label: Size, sheet: Sheet) -> Size? {
  require label < sheet.spots.size
  claim if result is some(id) {
    id < sheet.spots.size
      and can_move_over_in_sheet(sheet.spots[id], sheet.spots[label], wanted, sheet)
  }

  claim if result is none {
    every aside in sheet.spots {
      not can_move_over_in_sheet(aside, sheet.spots[label], wanted, sheet)
    }
  }

  current = sheet.spots[label]
  sheet.spots_of(current.point)
    .filter(
      id => sheet.is_free(id)
        and not would_shorten(current, sheet.spots[id])
        and not sheet.spots[id].box.overlaps(wanted.box)
    )
    .min_by(id => sheet.spots[id].rank())
}

// Both spots are one point's, and so have the same priority. By `worth_of`, the only other thing
// that can lower a spot's worth is that it's for the short name.
fn would_shorten(from: Spot, to: Spot) -> Bool { to.worth < from.worth }

// Makes the moves that still apply when their turn comes, and those that they open up. Each adds
// worth, or else shows one more owed name, or else takes a label to a lower rank, so this ends.
fn follow_through(moves: [Move], is_owed: [Bool], edit sheet: Sheet) {
  require is_owed.size == sheet.placed.size
  claim is_progress(old sheet, sheet, is_owed)

  var queue = Heap<Planned>()
  for move in moves { queue.push(plan(move, sheet), is_sooner) }

  while queue.pop(is_sooner) is some(planned) {
    invariant is_progress(old sheet, sheet, is_owed)

    move = move_to(planned.move.to, sheet, is_owed) else continue
    to_try: List<Size> = if move == planned.move {
      make(move, proof_only(is_owed), edit sheet)
    } else {
      [move.to]
    }

    for id in to_try {
      next = move_to(id, sheet, is_owed) else continue
      queue.push(plan(next, sheet), is_sooner)
    }
  }
}

fn is_sooner(a: Planned, b: Planned) -> Bool { a.turn < b.turn }

fn plan(move: Move, sheet: Sheet) -> Planned {
  spot = sheet.spots[move.to]
  aim: Aim = match move.kind {
    :show | :move_over(_, _) => :show
    :take_back(_) => :take_back
    :switch(_) => if spot.is_preferred { :follow_preference } else { :improve_rank }
  }

  turn = Turn {
    aim: Int(aim),
    negated_worth: -spot.worth,
    needs_move_over: move.kind is :move_over(_, _),
    is_not_preferred: not spot.is_preferred,
    to: move.to,
  }

  Planned { turn, move }
}

// Returns the spots that may now have a move to them.
fn make(move: Move, is_owed: ProofOnly<List<Bool>>, edit sheet: Sheet) -> List<Size> {
  proved require is_sound(move, sheet, is_owed)
  claim is_progress(old sheet, sheet, is_owed)

  match move.kind {
    :show => {
      sheet.put(move.to)
      []
    }
    :move_over(label, aside) => {
      sheet.lift(label)
      sheet.put(move.to)
      sheet.put(aside)
      opened_by(label, sheet)
    }
    :take_back(label) | :switch(label) => {
      sheet.lift(label)
      sheet.put(move.to)
      opened_by(label, sheet)
    }
  }
}

// When a label leaves a spot, its point may want another, and others may want the room. A label
// that could use the room may now move over, for any spot that it's in the way of.
fn opened_by(left: Size, sheet: Sheet) -> List<Size> {
  neighbors = sheet.neighbors(left)
  var movable = Set<Size>()
  for id in neighbors {
    if sheet.is_free(id) and sheet.placed[sheet.spots[id].point] is some(label) {
      movable.add(label)
    }
  }

  neighbors
    + sheet.spots_of(sheet.spots[left].point)
    + movable.keys().flat_map(label => sheet.neighbors(label))
}
