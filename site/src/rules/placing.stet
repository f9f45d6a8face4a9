// A note of where every die is, from which a board can be set up again. Undo and saved games both
// keep these, and not boards, so that neither has any way to move a given die.
import ./board { Board }
import ./orientation { Orientation }

// A die that's in no slot is in the tray.
pub data Placing { slot: Int?, pose: Orientation }

pub spec fn describes(placings: [Placing], board: Board) -> Bool {
  placings.size == board.size() and every die in 0..board.size() {
    placings[die].pose == board.poses[die] and placings[die].slot == board.slot_of(die)
  }
}

pub fn placings_of(board: Board) -> List<Placing> {
  claim describes(result, board)

  List.filled_by(board.size(), die => Placing { slot: board.slot_of(die), pose: board.poses[die] })
}

// The dice are set by ordinary moves, so damaged placings can't make an impossible board.
pub fn set_up(start: Board, placings: [Placing]) -> Board {
  claim result.keeps_givens(start)
  claim if placings.is_empty() { result == start }
  claim every noted: Board {
    if is_noted(noted, start, placings) { result == noted }
  }

  var board = copy start
  for die, placing in placings {
    invariant board.keeps_givens(start)
    invariant if die == 0 { board == start }
    invariant every noted: Board {
      if is_noted(noted, start, placings) { is_set_up_to(board, noted, die) }
    }

    board.orient(die, placing.pose)
    if placing.slot is some(slot) { board.place(die, slot) }
  }

  board
}

// Whether the placings were taken from a board of a game that began at `start`.
pub spec fn is_noted(board: Board, start: Board, placings: [Placing]) -> Bool {
  start.has_only_givens() and board.keeps_givens(start) and describes(placings, board)
}

// Whether the given dice and the first `count` are as they were noted, with the rest in the tray.
spec fn is_set_up_to(board: Board, noted: Board, count: Int) -> Bool {
  board.size() == noted.size() and every at in 0..board.size() {
    is_set = noted.is_fixed[at] or (noted.occupants[at] is some(die) and die < count)
    board.occupants[at] == (if is_set { noted.occupants[at] } else { none })
      and if at < count { board.poses[at] == noted.poses[at] }
  }
}
