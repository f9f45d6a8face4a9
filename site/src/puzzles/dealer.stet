// Deals the puzzles. A level and a deal's number always give the same one.
import random { Rng }
import ../rules/board { Board }
import ../rules/die { Die }
import ../rules/judge { solves }
import ../rules/orientation { Orientation, orientations, upright }
import ../rules/puzzle { Puzzle }
import ../rules/shape { Shape }
import ../rules/side { Side }
import ./levels { Level }
import ./numbering
import ./solver

pub type Deal { pub readonly start: Board, pub readonly answer: Board }
  // The start can be finished to the answer, and in no other way.
  claim solves(@answer, @start)
  claim every finished: Board {
    if solves(finished, @start) { finished.continues(@answer) }
  }
  claim @start.has_only_givens()

// So a hint, which goes by the answer, runs out just when the judge calls the block solved.
pub proof fn only_the_answer_is_solved(dealt: Deal, board: Board) {
  require board.keeps_givens(dealt.start)
  claim judge.keeps_the_rules(board) == (dealt.answer.continues(board) and board.is_full())

  if dealt.answer.continues(board) and board.is_full() { judge.judges_alike(dealt.answer, board) }
}

// After this many deals that were too hard, the next ones get another given die.
const tries_before_easing = 30

pub fn deal(level: Level, number: Int) -> Deal {
  claim result.start.puzzle.dice.all(die => die.faces.sum() == 21)

  shape = Shape(level.plan)
  var rng = random.stream(number, level.number())
  var tries = 0
  loop {
    answer = finished_block(shape, edit rng) else continue
    givens = min(level.givens + tries / tries_before_easing, shape.size() - 1)
    start = take_apart(answer, choose_givens(shape, givens, edit rng))
    if judge.is_solved(answer) and solver.is_fair(start, level.wrong_moves) {
      return Deal { start, answer }
    }

    tries += 1
  }
}

// A solved board, whose dice are in no order and all had to be rolled.
fn finished_block(shape: Shape, edit rng: Rng) -> Board? {
  claim if result is some(board) { board.puzzle.dice.all(die => die.faces.sum() == 21) }

  numbered = try numbering.number_block(shape, edit rng)
  var homes = shape.slots()
  rng.shuffle(edit homes)
  rolled = orientations.filter(pose => pose != upright)
  poses = List.filled_by(shape.size(), _ => rolled[rng.below(rolled.size)])
  dice = List.filled_by(shape.size(), die => before_rolling(numbered[homes[die]], poses[die]))

  var board = Board(try Puzzle.of(shape, dice, wall_totals(shape, numbered)))
  for die, slot in homes {
    board.place(die, slot)
    board.orient(die, poses[die])
  }

  board
}

// The die that looks like `wanted` once it has been rolled to `pose`.
fn before_rolling(wanted: Die, pose: Orientation) -> Die {
  claim result.faces.sum() == wanted.faces.sum()

  var die = copy wanted
  for side in Side.all {
    die.faces[Int(pose.face_toward(side))] = wanted.shows(upright, side)
  }

  die
}

fn wall_totals(shape: Shape, numbered: [Die]) -> [Size; 6] {
  var totals: [Size; 6] = [0; 6]
  for slot, die in numbered {
    for side in Side.all {
      if shape.is_exposed(slot, side) { totals[Int(side)] += die.shows(upright, side) }
    }
  }

  totals
}

// The given dice are stacked as a builder would leave them, since it's hard to see where a floating
// one is. The last slot is the nearest to the player, so it's left empty to let them see in.
fn choose_givens(shape: Shape, count: Int, edit rng: Rng) -> List<Int> {
  var givens = List<Int>()
  for _ in 0..count {
    ready = shape.slots()[..shape.size() - 1]
      .filter(slot => { not givens.has(slot) and is_supported(shape, slot, givens) })
    givens.push(rng.choice(ready) else panic("every level can be built from the ground up"))
  }

  givens
}

// A die rests on the ground or on the die below it, unless it spans an opening.
fn is_supported(shape: Shape, slot: Int, built: [Int]) -> Bool {
  if shape.neighbor(slot, :bottom) is some(below) { return built.has(below) }
  shape.cells[slot].y == 0 or (shape.neighbor(slot, :west) is some(pier) and built.has(pier))
}

fn take_apart(answer: Board, givens: [Int]) -> Board {
  claim answer.continues(result) and result.has_only_givens()

  var board = Board(answer.puzzle)
  for slot in givens {
    invariant answer.continues(board) and board.has_only_givens()

    die = answer.occupants[slot] else panic("a finished block has no empty slot")
    board.place(die, slot)
    board.orient(die, answer.poses[die])
    board.fix(slot)
  }

  board
}
