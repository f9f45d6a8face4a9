import ../rules/die { Die }
import ../rules/model { Model }
import ../rules/samples { step_of, step_with }
import ../rules/puzzle { Puzzle }
import ./dealer
import ./levels { Level }

test "the tightest slot is one that touches a die" {
  expect tightest_slot(step_with([1]))?.slot == 0
  expect tightest_slot(step_with([0, 1, 2])) is none
}

test "a board with one way to finish is fair, and one with none isn't" {
  var board = step_with([0])
  expect is_fair(board, 0)
  board.place(1, 2)
  expect not is_fair(board, 99)
}

test "a board with two ways to finish isn't fair" {
  // The last die looks the same after half a turn.
  var dice = copy step_with([]).puzzle.dice
  dice[2] = Die { faces: [3, 7, 2, 2, 1, 1] }
  var board =
    Board(Puzzle.of(step_of(dice).shape, dice, [5, 5, 5, 6, 6, 1]) else panic("they differ"))
  for slot in 0..2 { board.place(slot, slot) }
  expect tightest_slot(board)?.fits.size == 2 and Model.of(board).solutions().size == 2
  expect not is_fair(board, 99)
}

test "a search that runs out of moves calls no board fair, though it has found a solution" {
  level = each(Level.all)
  start = dealer.deal(level, each(1..=3)).start
  expect is_fair(start, level.wrong_moves)

  var whole = Search { moves_left: 99 }, board = copy start
  whole.explore(edit board)
  wrong_moves = 99 - whole.moves_left - start.empty_slots().size
  expect is_fair(start, wrong_moves) and not is_fair(start, wrong_moves - 1)
}
