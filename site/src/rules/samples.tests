// A small puzzle that's worked out by hand, for the tests of the rules.
import ./board { Board }
import ./die { Die }
import ./puzzle { Puzzle }
import ./shape { Shape }

// Slot 0 is on the ground, with slot 1 to its east and slot 2 on top of it. The puzzle is solved
// when each die is upright in the slot that has its own number.
pub fn empty_step() -> Board {
  // The faces and the targets are in the order top, bottom, north, south, east, west.
  dice = [
    Die { faces: [7, 1, 2, 3, 8, 0] },
    Die { faces: [2, 4, 1, 1, 5, 8] },
    Die { faces: [3, 7, 6, 2, 1, 2] },
  ]
  Board(step_of(dice))
}

pub fn step_of(dice: [Die]) -> Puzzle {
  Puzzle.of(Shape("## #."), dice, [5, 5, 9, 6, 6, 2])
    else panic("the step needs three different dice")
}

// The step, with the right dice in these slots.
pub fn step_with(slots: [Int]) -> Board {
  var board = empty_step()
  for slot in slots { board.place(slot, slot) }
  board
}
