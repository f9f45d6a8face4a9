import ../rules/fit

fn check_deal(level: Level, number: Int) {
  Deal { start, answer } = deal(level, number)
  expect start.puzzle.dice.all(die => die.faces.sum() == 21)
  expect level.givens <= start.is_fixed.count(it => it) < start.size()

  var board = start
  for slot in board.empty_slots() {
    expect fit.hopeless_slots(board).is_empty() and not judge.is_solved(board)
    die = answer.occupants[slot] else panic("the answer is full")
    expect board.poses[die] != answer.poses[die]
    expect board.place(die, slot)
    board.orient(die, answer.poses[die])
  }

  expect judge.is_solved(board)
}

test "every level can be finished, and is never called hopeless on the way" {
  check_deal(each(Level.all), each(1, 2, 3, 999_999))
}

test "any deal of the first levels can be finished" (number: u32) {
  check_deal(Level.all[number % 4], number)
}

// Counts the solutions by trying everything, with none of the solver's shortcuts.
fn count_solutions(take board: Board) -> Int {
  slot = board.empty_slots().first() else return if judge.is_solved(board) { 1 } else { 0 }
  var count = 0
  for die in board.tray() {
    board.place(die, slot)
    for pose in orientations {
      board.orient(die, pose)
      if judge.disagreements(board).is_empty() { count += count_solutions(board) }
    }
  }

  count
}

test "a deal has just one solution" {
  level = each(Level.corner, Level.step, Level.slab, Level.stairs, Level.arch, Level.cube)
  expect count_solutions(deal(level, each(1..=4)).start) == 1
}

test "a number always gives the same deal, which saved games rely on" {
  expect deal(:step, 1).start.puzzle.dice.map(die => die.faces)
    == [[6, 3, 2, 5, 0, 5], [2, 2, 9, 4, 1, 3], [2, 3, 8, 2, 0, 6]]
  expect deal(:step, 2) != deal(:step, 1)
}
