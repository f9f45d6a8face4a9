// A hint makes one move toward the answer. Each deal has just one, so any die that differs from it
// really is wrong.
import ../puzzles/solver
import ../rules/board { Board }
import ../rules/orientation { Orientation }

pub type Hint =
  | take_out(die: Int, slot: Int)
  | turn(die: Int, slot: Int, pose: Orientation)
  | set(die: Int, slot: Int, pose: Orientation)

// The moves that a slot is from the answer. A wrong die has to come out before the right one goes
// in.
pub spec fn moves_left_at(board: Board, answer: Board, slot: Int) -> Int {
  if not (0 <= slot < board.size() and board.size() == answer.size()) { return 0 }
  die = board.occupants[slot] else return 1
  if answer.occupants[slot] != die { return 2 }
  if answer.poses[die] != board.poses[die] { 1 } else { 0 }
}

// Whether one slot has come a move nearer to the answer, with the others as near as they were.
pub spec fn is_one_move_nearer(board: Board, earlier: Board, answer: Board, slot: Int) -> Bool {
  0 <= slot < board.size() and every other in 0..board.size() {
    moves_left_at(board, answer, other)
      == moves_left_at(earlier, answer, other) - Int(other == slot)
  }
}

// Whether what the page says about a hint is true.
pub spec fn is_sound(given: Hint, board: Board, answer: Board) -> Bool {
  0 <= given.slot() < board.size() and board.size() == answer.size() and match given {
    :take_out(die, slot) => board.occupants[slot] == die and answer.occupants[slot] != die
    :turn(die, slot, pose) => board.occupants[slot] == die
      and answer.occupants[slot] == die
      and answer.poses[die] == pose
      and board.poses[die] != pose
    :set(die, slot, pose) => board.occupants[slot] is none
      and not board.occupants.has(die)
      and answer.occupants[slot] == die
      and answer.poses[die] == pose
  }
}

// Mistakes are mended first. After that, it fills the slot that was the easiest to work out.
pub fn for_board(board: Board, answer: Board) -> Hint? {
  proved require identical(board.puzzle, answer.puzzle)
  claim (result is none) == (answer.continues(board) and board.is_full())
  claim if result is some(given) { is_sound(given, board, answer) }

  for slot, occupant in board.occupants {
    die = occupant else continue
    if answer.occupants[slot] != die { return :take_out(die, slot) }
    if answer.poses[die] != board.poses[die] { return :turn(die, slot, answer.poses[die]) }
  }

  slot = (try solver.tightest_slot(board)).slot
  die = answer.occupants[slot] else panic("the answer has no empty slot")
  :set(die, slot, answer.poses[die])
}

pub fn Hint.slot(self) -> Int {
  match self {
    :take_out(_, slot) | :turn(_, slot, _) | :set(_, slot, _) => slot
  }
}

pub fn Hint.apply(self, edit board: Board) {
  match self {
    :take_out(_, slot) => board.lift(slot)
    :turn(die, slot, pose) | :set(die, slot, pose) => {
      board.place(die, slot)
      board.orient(die, pose)
    }
  }
}
