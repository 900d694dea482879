// The last pass, which sees every usable spot, even those that the search left out. An omitted
// label takes any room that's left, or that one other label can make by moving over. And the search
// doesn't care which spot a label has, or which of two equal names is shown, but a reader does. So
// each label moves to its first free spot, by `Spot.rank`, and a name that was swapped out for
// nothing comes back.
import ./collisions { Spot, Worth }
import ./layout { are_apart }
import ./search_spec {
  are_distinct, are_sound, cannot_take_back_in_spots, is_blocked_without, is_chosen, is_no_better,
  none_can_move_over_in_spots, total_shown, worth_shown,
}
import ./sheet { Sheet }

part proofs/tidy

// What a move is for, most urgent first. Omitted labels lead, so that none loses its room to a
// label that only wants a nicer spot.
type Aim = show | take_back | follow_preference | improve_rank

// A label goes to the spot `to`, once the one at `lifted` has gone. That one goes to `aside`,
// if it's moving over.
data Move { aim: Aim, to: Size, lifted: Size? = none, aside: Size? = none }

// `spots` is every usable spot, and `choices` has the proposal that each point gets. A point whose
// name `is_owed` may take the room of one label that isn't, and that's worth no more.
pub fn tidy(spots: [Spot], is_owed: [Bool], edit choices: [Size?]) {
  require is_owed.size == choices.size
  proved require are_distinct(spots) and are_sound(choices, spots)
  claim are_sound(choices, spots)
  claim total_shown(choices, spots) >= total_shown(old choices, spots)
  claim every spot in spots { is_no_better(spot, spots, choices) }
  claim every spot in spots { cannot_take_back_in_spots(spot, spots, is_owed, choices) }
  claim every spot in spots { none_can_move_over_in_spots(spot, spots, choices) }

  // Only an owed name that was omitted can cost another its label.
  claim if shows_all_owed(old choices, is_owed) {
    every point in 0..choices.size {
      worth_shown(point, choices, spots) >= worth_shown(point, old choices, spots)
    }
  }

  var sheet = sheet_of(spots, choices)
  spec start = sheet
  proof same_labels(sheet, choices)

  // One round should leave nothing to do, but the claims only rely on the one that finds nothing.
  loop {
    invariant is_progress(start, sheet, is_owed)

    moves = find_moves(sheet, is_owed)
    if moves.is_empty() { break }
    follow_through(moves, is_owed, edit sheet)
  }

  for point, slot in sheet.placed { choices[point] = slot.map(id => spots[id].proposal) }

  proof same_labels(sheet, choices)
  proof finished(sheet, is_owed, choices)
}

fn sheet_of(spots: [Spot], choices: [Size?]) -> Sheet {
  proved require are_distinct(spots) and are_sound(choices, spots)
  claim result.spots == spots and are_placed(choices, result)

  var sheet = Sheet.blank(spots, choices.size)
  for id, spot in spots {
    invariant every slot in sheet.placed {
      if slot is some(at) { at < id and is_chosen(spots[at], choices) }
    }

    invariant every at in 0..id {
      if is_chosen(spots[at], choices) { sheet.has_placed(at) }
    }

    if choices[spot.point] == spot.proposal { sheet.put(id) }
  }

  sheet
}

fn find_moves(sheet: Sheet, is_owed: [Bool]) -> List<Move> {
  require is_owed.size == sheet.placed.size
  claim if result.is_empty() {
    every spot in sheet.spots { is_settled(spot, sheet, is_owed) }
  }

  var moves = List<Move>()
  for id in 0..sheet.spots.size {
    if move_to(id, sheet, is_owed) is some(move) { moves.push(move) }
  }

  moves
}

// Returns the move that would put a label in this spot, if there's one worth making.
fn move_to(id: Size, sheet: Sheet, is_owed: [Bool]) -> Move? {
  require id < sheet.spots.size, is_owed.size == sheet.placed.size
  claim if result is some(move) { is_sound(move, sheet, is_owed) }
  claim if result is none { is_settled(sheet.spots[id], sheet, is_owed) }

  spot = sheet.spots[id]
  if sheet.placed[spot.point] is some(current) {
    if not sheet.is_free(id) or sheet.spots[current].rank() <= spot.rank() { return none }
    aim: Aim = if spot.is_preferred { :follow_preference } else { :improve_rank }
    return Move { aim, to: id, lifted: current }
  }

  if sheet.is_free(id) { return Move { aim: :show, to: id } }
  blocker = try sheet.only_blocker(id)
  if room_beside(spot, blocker, sheet) is some(aside) {
    return Move { aim: :show, to: id, lifted: blocker, aside }
  }

  Spot { point, worth, .. } = sheet.spots[blocker]
  if is_owed[spot.point] and not is_owed[point] and worth <= spot.worth {
    return Move { aim: :take_back, to: id, lifted: blocker }
  }

  none
}

// The first free spot that a label could move to, to be clear of `wanted` without being shortened.
fn room_beside(wanted: Spot, label: Size, sheet: Sheet) -> Size? {
  require label < sheet.spots.size
  claim if result is some(id) {
    id < sheet.spots.size
      and can_move_over_in_sheet(sheet.spots[id], sheet.spots[label], wanted, sheet)
  }

  claim if result is none {
    every aside in sheet.spots {
      not can_move_over_in_sheet(aside, sheet.spots[label], wanted, sheet)
    }
  }

  Spot { point, worth, .. } = sheet.spots[label]
  sheet.spots_of(point)
    .filter(
      id => sheet.is_free(id)
        and sheet.spots[id].worth >= worth
        and not sheet.spots[id].box.overlaps(wanted.box)
    )
    .min_by(id => sheet.spots[id].rank())
}

// Makes the moves that still apply when their turn comes, and those that they open up. Each adds
// worth, or else shows one more owed name, or else takes a label to a lower rank, so this ends.
fn follow_through(moves: [Move], is_owed: [Bool], edit sheet: Sheet) {
  require is_owed.size == sheet.placed.size
  claim is_progress(old sheet, sheet, is_owed)

  var queue = Heap<Move>()
  for move in moves { queue.push(move, (a, b) => a.turn(sheet) < b.turn(sheet)) }

  while queue.pop((a, b) => a.turn(sheet) < b.turn(sheet)) is some(planned) {
    invariant is_progress(old sheet, sheet, is_owed)

    move = move_to(planned.to, sheet, is_owed) else continue
    to_try: List<Size> = if move == planned {
      make(move, proof_only(is_owed), edit sheet)
    } else {
      [move.to]
    }

    for id in to_try {
      next = move_to(id, sheet, is_owed) else continue
      queue.push(next, (a, b) => a.turn(sheet) < b.turn(sheet))
    }
  }
}

// The lowest goes first. So no label moves over for a text that has room as it is.
fn Move.turn(self, sheet: Sheet) -> (Int, Worth, Bool, Bool, Size) {
  spot = sheet.spots[@to]
  (Int(@aim), -spot.worth, @aside is not none, not spot.is_preferred, @to)
}

// Returns the spots that may now have a move to them.
fn make(move: Move, is_owed: ProofOnly<List<Bool>>, edit sheet: Sheet) -> List<Size> {
  proved require is_sound(move, sheet, is_owed)
  claim is_progress(old sheet, sheet, is_owed)

  if move.lifted is some(id) { sheet.lift(id) }
  sheet.put(move.to)
  if move.aside is some(id) { sheet.put(id) }

  opened_by(move.lifted else return [], sheet)
}

// When a label leaves a spot, its point may want another, and others may want the room. A label
// that could use the room may now move over, for any spot that it's in the way of.
fn opened_by(left: Size, sheet: Sheet) -> List<Size> {
  neighbors = sheet.neighbors(left)
  var movable = Set<Size>()
  for id in neighbors {
    if sheet.is_free(id) and sheet.placed[sheet.spots[id].point] is some(label) {
      movable.add(label)
    }
  }

  neighbors
    + sheet.spots_of(sheet.spots[left].point)
    + movable.keys().flat_map(label => sheet.neighbors(label))
}
