// The last pass. The search doesn't care which spot a label has, or which of two equal names is
// shown, but a reader does. So each label moves to its first free spot, by `Spot.rank`, each
// omitted one takes any room that's left, and a name that was swapped out for nothing comes back.
import ./collisions { Spot, Worth }
import ./search_spec { are_distinct, are_sound, gets_its_due, is_no_better, total_shown }
import ./sheet { Sheet }

// What a move is for, most urgent first. Omitted labels lead, so that none loses its room to a
// label that only wants a nicer spot.
type Aim = show | take_back | follow_preference | improve_rank

// A label goes to the spot `to`, once the one at `lifted` has gone.
data Move { aim: Aim, to: Size, lifted: Size? = none }

// `spots` is every usable spot, and `choices` has the proposal that each point gets. A point whose
// name `is_owed` may take the room of one label that isn't, and that's worth no more.
pub fn tidy(spots: [Spot], is_owed: [Bool], edit choices: [Size?]) {
  require is_owed.size == choices.size
  proved require are_distinct(spots) and are_sound(choices, spots)
  claim are_sound(choices, spots)
  claim total_shown(choices, spots) >= total_shown(old choices, spots)
  claim every spot in spots { is_no_better(spot, spots, choices) }
  claim every spot in spots { gets_its_due(spot, spots, is_owed, choices) }

  var sheet = Sheet.blank(spots, choices.size)
  for id, spot in spots {
    if choices[spot.point] == spot.proposal { sheet.put(id) }
  }

  // One round should leave nothing to do, but the claims only rely on the one that finds nothing.
  loop {
    moves = List<Size>.filled_by(spots.size, id => id).filter_map(id => move_to(id, sheet, is_owed))
    if moves.is_empty() { break }
    follow_through(moves, is_owed, edit sheet)
  }

  for point, slot in sheet.placed { choices[point] = slot.map(id => spots[id].proposal) }
}

// Returns the move that would put a label in this spot, if there's one worth making.
fn move_to(id: Size, sheet: Sheet, is_owed: [Bool]) -> Move? {
  spot = sheet.spots[id]
  if sheet.placed[spot.point] is some(current) {
    if not sheet.is_free(id) or sheet.spots[current].rank() <= spot.rank() { return none }
    aim: Aim = if spot.is_preferred { :follow_preference } else { :improve_rank }
    return Move { aim, to: id, lifted: current }
  }

  if sheet.is_free(id) { return Move { aim: :show, to: id } }
  blocker = try sheet.only_blocker(id)
  Spot { point, worth, .. } = sheet.spots[blocker]
  if is_owed[spot.point] and not is_owed[point] and worth <= spot.worth {
    return Move { aim: :take_back, to: id, lifted: blocker }
  }

  none
}

// Makes the moves that still apply when their turn comes, and those that they open up. Each adds
// worth, or else shows one more owed name, or else takes a label to a lower rank, so this ends.
fn follow_through(moves: [Move], is_owed: [Bool], edit sheet: Sheet) {
  var queue = Heap<Move>()
  for move in moves { queue.push(move, (a, b) => a.turn(sheet) < b.turn(sheet)) }

  while queue.pop((a, b) => a.turn(sheet) < b.turn(sheet)) is some(planned) {
    move = move_to(planned.to, sheet, is_owed) else continue
    to_try: List<Size> = if move == planned { make(move, edit sheet) } else { [move.to] }
    for id in to_try {
      next = move_to(id, sheet, is_owed) else continue
      queue.push(next, (a, b) => a.turn(sheet) < b.turn(sheet))
    }
  }
}

// The lowest goes first.
fn Move.turn(self, sheet: Sheet) -> (Int, Worth, Bool, Size) {
  spot = sheet.spots[@to]
  (Int(@aim), -spot.worth, not spot.is_preferred, @to)
}

// Returns the spots that may now have a move to them.
fn make(move: Move, edit sheet: Sheet) -> List<Size> {
  if move.lifted is some(id) { sheet.lift(id) }
  sheet.put(move.to)

  lifted = move.lifted else return []
  sheet.neighbors(lifted) + sheet.spots_of(sheet.spots[lifted].point)
}
