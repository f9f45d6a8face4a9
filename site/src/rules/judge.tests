import ./orientation { upright }
import ./samples { empty_step, step_with }

test "a wall counts its exposed faces, and not those that a neighbor's slot will cover" {
  // The first die's 7 on top and 8 to the east both look at slots, though those are empty.
  board = step_with([0])
  expect walls(board).map(it => it.total) == [0, 1, 2, 3, 0, 0]
  expect walls(board).map(it => it.gaps) == [2, 1, 2, 2, 2, 1]
}

test "the step is solved only once its last die is in" {
  expect not is_solved(empty_step()) and not is_solved(step_with([0, 1]))
  board = step_with([0, 1, 2])
  expect is_solved(board)
  expect walls(board).all(it => it.standing() == :met)
  expect seams(board).map(it => (it.slot, it.other, it.pips)) == [(0, 2, 7), (0, 1, 8)]
}

test "a full block whose faces agree isn't solved while a wall is wrong" {
  var board = step_with([0, 1, 2])
  board.orient(2, upright.rolled(:top))
  expect disagreements(board).is_empty() and not is_solved(board)
}

test "a disagreement names both faces" {
  var board = step_with([0, 1, 2])
  board.orient(1, upright.rolled(:top))
  expect disagreements(board) == [Seam { slot: 0, side: :east, other: 1, pips: 8, other_pips: 1 }]
}

test "a wall is over or short as soon as that's certain" {
  standings = [(13, 1), (12, 1), (3, 1), (2, 1), (12, 0), (11, 0)].map(((total, gaps)) => {
    Wall { side: :top, target: 12, total, gaps }.standing()
  })

  expect standings == [:over, :unfinished, :unfinished, :short, :met, :short]
}
