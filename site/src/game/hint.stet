// A hint makes one move toward the answer. Each deal has just one, so any die that differs from it
// really is wrong.
import ../puzzles/solver
import ../rules/board { Board }
import ../rules/orientation { Orientation }

pub type Hint =
  | take_out(die: Int, slot: Int)
  | turn(die: Int, slot: Int, pose: Orientation)
  | set(die: Int, slot: Int, pose: Orientation)

// Mistakes are mended first. After that, it fills the slot that was the easiest to work out.
pub fn for_board(board: Board, answer: Board) -> Hint? {
  for slot, occupant in board.occupants {
    die = occupant else continue
    if answer.occupants[slot] != die { return :take_out(die, slot) }
    if answer.poses[die] != board.poses[die] { return :turn(die, slot, answer.poses[die]) }
  }

  slot = (try solver.tightest_slot(board)).slot
  die = answer.occupants[slot] else panic("the answer has no empty slot")
  :set(die, slot, answer.poses[die])
}

pub fn Hint.slot(self) -> Int {
  match self {
    :take_out(_, slot) | :turn(_, slot, _) | :set(_, slot, _) => slot
  }
}

pub fn Hint.apply(self, edit board: Board) {
  match self {
    :take_out(_, slot) => board.lift(slot)
    :turn(die, slot, pose) | :set(die, slot, pose) => {
      board.place(die, slot)
      board.orient(die, pose)
    }
  }
}
