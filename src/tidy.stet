// The last pass. The search doesn't care which spot a label has, but a reader does. So each label
// moves to its first free spot, by `Spot.rank`, and each omitted one takes any room that's left.
import ./collisions { Spot, Worth }
import ./search_spec { are_distinct, are_sound, is_no_better, none_moved_back }
import ./sheet { Sheet }

// What a move is for, most urgent first. Omitted labels lead, so that none loses its room to a
// label that only wants a nicer spot.
type Aim = show | follow_preference | improve_rank

// A label goes to the spot `to`, once the one at `lifted` has gone.
data Move { aim: Aim, to: Size, lifted: Size? = none }

// `spots` is every usable spot, and `choices` has the proposal that each point gets.
pub fn tidy(spots: [Spot], edit choices: [Size?]) {
  proved require are_distinct(spots) and are_sound(choices, spots)
  claim are_sound(choices, spots)
  claim none_moved_back(old choices, choices, spots)
  claim every spot in spots { is_no_better(spot, spots, choices) }

  var sheet = Sheet.blank(spots, choices.size)
  for id, spot in spots {
    if choices[spot.point] == spot.proposal { sheet.put(id) }
  }

  // One round should leave nothing to do, but the claims only rely on the one that finds nothing.
  loop {
    moves = List<Size>.filled_by(spots.size, id => id).filter_map(id => move_to(id, sheet))
    if moves.is_empty() { break }
    follow_through(moves, edit sheet)
  }

  for point, slot in sheet.placed { choices[point] = slot.map(id => spots[id].proposal) }
}

// Returns the move that would put a label in this spot, if there's one worth making.
fn move_to(id: Size, sheet: Sheet) -> Move? {
  if not sheet.is_free(id) { return none }
  spot = sheet.spots[id]
  current = sheet.placed[spot.point] else return Move { aim: :show, to: id }
  if sheet.spots[current].rank() <= spot.rank() { return none }
  Move {
    aim: if spot.is_preferred { :follow_preference } else { :improve_rank },
    to: id,
    lifted: current,
  }
}

// Makes the moves that still apply when their turn comes, and those that they open up. Each shows
// one more label or takes one to a lower rank, so this ends.
fn follow_through(moves: [Move], edit sheet: Sheet) {
  var queue = Heap<Move>()
  for move in moves { queue.push(move, (a, b) => a.turn(sheet) < b.turn(sheet)) }

  while queue.pop((a, b) => a.turn(sheet) < b.turn(sheet)) is some(planned) {
    move = move_to(planned.to, sheet) else continue
    to_try: List<Size> = if move == planned { make(move, edit sheet) } else { [move.to] }
    for id in to_try {
      if move_to(id, sheet) is some(next) {
        queue.push(next, (a, b) => a.turn(sheet) < b.turn(sheet))
      }
    }
  }
}

// The lowest goes first.
fn Move.turn(self, sheet: Sheet) -> (Int, Worth, Bool, Size) {
  spot = sheet.spots[@to]
  (Int(@aim), -spot.worth, not spot.is_preferred, @to)
}

// Returns the spots that may now have a move to them.
fn make(move: Move, edit sheet: Sheet) -> List<Size> {
  if move.lifted is some(id) { sheet.lift(id) }
  sheet.put(move.to)
  sheet.neighbors(move.lifted else return [])
}
