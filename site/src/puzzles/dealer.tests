import codec
import sha256
import ../rules/fit
import ../rules/model { Model }
import ../rules/samples { step_with }

// The hand-made step, with its first die given.
pub fn step_deal() -> Deal {
  var start = step_with([0])
  start.fix(0)
  Deal { start, answer: step_with([0, 1, 2]) }
}

fn check_deal(level: Level, number: Int) {
  Deal { start, answer } = deal(level, number)
  expect start.puzzle.dice.all(die => die.faces.sum() == 21)
  expect level.givens <= start.is_fixed.count(it => it) < start.size()

  var board = start
  for slot in board.empty_slots() {
    expect fit.hopeless_slots(board).is_empty() and not judge.is_solved(board)
    die = answer.occupants[slot] else panic("the answer is full")
    expect board.poses[die] != answer.poses[die]
    expect board.place(die, slot)
    board.orient(die, answer.poses[die])
  }

  expect judge.is_solved(board)
}

test "every level can be finished, and is never called hopeless on the way" {
  check_deal(each(Level.all), each(1, 2, 3, 999_999))
}

test "any deal of the first levels can be finished" (number: u32) {
  check_deal(Level.all[number % 4], number)
}

// Counts the solutions by trying everything, with none of the solver's shortcuts.
fn count_solutions(take board: Board) -> Int {
  slot = board.empty_slots().first() else return if judge.is_solved(board) { 1 } else { 0 }
  var count = 0
  for die in board.tray() {
    board.place(die, slot)
    for pose in orientations {
      board.orient(die, pose)
      if judge.disagreements(board).is_empty() { count += count_solutions(board) }
    }
  }

  count
}

test "a deal has just one solution" {
  level = each(Level.corner, Level.step, Level.slab, Level.stairs, Level.arch, Level.cube)
  expect count_solutions(deal(level, each(1..=4)).start) == 1
}

test "on every level, the model finds the dealer's answer and no other" {
  Deal { start, answer } = deal(each(Level.all), each(1..=5))
  expect Model.of(start).solutions() == [Model.of(answer).block]
}

test "any deal of any level has just its answer" (level: Level, number: u32) {
  Deal { start, answer } = deal(level, number)
  expect Model.of(start).solutions() == [Model.of(answer).block]
}

// A level that's eased often enough has all but one of its dice given, and then it's always fair.
test "all but one of any level's dice can be given" (level: Level, seed: u32) {
  shape = Shape(level.plan)
  var rng = random.new(seed)
  expect choose_givens(shape, shape.size() - 1, edit rng).sorted()
    == shape.slots()[..shape.size() - 1]
}

test "a number always gives the same deal, which saved games rely on" {
  expect deal(:step, 1).start.puzzle.dice.map(die => die.faces)
    == [[6, 3, 2, 5, 0, 5], [2, 2, 9, 4, 1, 3], [2, 3, 8, 2, 0, 6]]
  expect deal(:step, 2) != deal(:step, 1)
}

// All that a saved game takes for granted: the shape, the totals, and each die and how it starts.
fn describe(start: Board) -> Text {
  cells = start.puzzle.shape.cells.map(cell => "{cell.x}{cell.y}{cell.z}")
  targets = Side.all.map(side => "{start.puzzle.target(side)}")
  dice = List.filled_by(start.size(), die => {
    faces = start.puzzle.dice[die].faces.map(pips => "{pips}").join("")
    "{faces} {start.poses[die].top.name} {start.poses[die].south.name} {start.slot_of(die) else -1}"
  })

  (cells + targets + dice).join(",")
}

// A digest of a level's first deals, and of the last one that a save can name.
fn fingerprint(level: Level) -> Text {
  numbers = List.filled_by(20, at => at + 1) + [Int(u32.max_value())]
  deals = numbers.map(number => describe(deal(level, number).start))
  codec.hex(sha256.sha256(deals.join("\n"))[..6])
}

// A save holds only its deal's number. So if one of these changes, people's saved games on that
// level come back with other dice. The deals include some that were eased with another given die.
test fingerprint {
  :corner    => "99f26d55b1dc"
  :step      => "e9d49abb4361"
  :slab      => "77e53ed59c53"
  :stairs    => "c9a23caca57e"
  :arch      => "b5a4ed941d68"
  :cube      => "830f4e86995b"
  :podium    => "11a2fb8d1b25"
  :staircase => "9ef4dc8f7a5f"
  :gatehouse => "309ca9e7c41e"
  :ziggurat  => "9e79334ba8f9"
  :viaduct   => "1388cb1b141c"
  :monolith  => "7558fd79a3c7"
}

// A new level needs a row above, and goes last, since a level's position seeds its deals.
expect Level.all.size == 12
