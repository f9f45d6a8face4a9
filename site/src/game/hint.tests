import ../rules/orientation { upright }
import ../rules/samples { step_with }

test "a hint mends a mistake before it sets another die" {
  answer = step_with([0, 1, 2])
  var board = step_with([1])
  expect for_board(board, answer) == :set(0, 0, upright)
  board.orient(1, upright.rolled(:top))
  expect for_board(board, answer) == :turn(1, 1, upright)
  board.place(1, 2)
  expect for_board(board, answer) == :take_out(1, 2)
  expect for_board(answer, answer) is none
}
