// The player's guesses, and the ways that they've crossed out. These are only opinions, so they're
// kept apart from the board, where neither the judge nor a hint can see them.
import ./board { Board }
import ./fit { Fit }
import ./judge
import ./orientation { Orientation }
import ./placing { Placing, is_noted, set_up }

// One die, in one slot, lying one way round.
pub data Way { die: Int, slot: Int, pose: Orientation }

// `dice` has every die as it was at the marking.
pub data Guess { way: Way, dice: List<Placing> }

// `among` has the player's other dice that were in the block. The given ones never move.
pub data CrossOut { way: Way, among: List<Way> }

// The latest guess is the last.
pub data Trail { guesses: List<Guess> = [], cross_outs: List<CrossOut> = [] }

// The way that a slot's die lies, if it's one of the player's.
pub fn way_in(board: Board, slot: Int) -> Way? {
  claim (result is none) == (not board.can_change(slot) or board.occupants[slot] is none)
  claim if result is some(way) {
    way.slot == slot and board.occupants[slot] == way.die and board.poses[way.die] == way.pose
  }

  if not board.can_change(slot) { return none }
  die = try board.occupants[slot]
  Way { die, slot, pose: board.poses[die] }
}

// Whether every die is where and how it lay at a marking, except that one slot's is in the tray.
pub spec fn is_backed_out(board: Board, marked: Board, slot: Int) -> Bool {
  board.keeps_givens(marked) and board.poses == marked.poses and every at in 0..marked.size() {
    board.occupants[at] == if at == slot { none } else { marked.occupants[at] }
  }
}

pub fn Guess.backed_out(self, start: Board) -> Board {
  claim result.keeps_givens(start)
  claim if start.can_change(@way.slot) { result.occupants[@way.slot] is none }
  claim every marked: Board {
    if is_noted(marked, start, @dice) and start.can_change(@way.slot) {
      is_backed_out(result, marked, @way.slot)
    }
  }

  var board = set_up(start, @dice)
  board.lift(@way.slot)
  board
}

pub fn CrossOut.new(way: Way, board: Board) -> CrossOut {
  claim result.way == way

  // It counts just while the dice that it was made among are as they were.
  claim every later: Board {
    if later.keeps_givens(board) { result.is_in_force(later) == later.continues(board) }
  }

  CrossOut { way, among: board.puzzle.shape.slots().filter_map(slot => way_in(board, slot)) }
}

pub fn CrossOut.is_in_force(self, board: Board) -> Bool {
  @among.all(way => way_in(board, way.slot) == way)
}

pub fn Trail.is_empty(self) -> Bool { @guesses.is_empty() and @cross_outs.is_empty() }

pub spec fn Trail.suits(self, board: Board) -> Bool {
  @guesses.all(guess => board.can_change(guess.way.slot))
    and if judge.keeps_the_rules(board) { @is_empty() }
}

// What a board keeps of a trail. A finished block keeps nothing, and only a damaged save could have
// a guess outside the player's slots.
pub fn Trail.left_on(self, board: Board) -> Trail {
  claim result.suits(board)
  claim if @suits(board) { result == self }

  if judge.is_solved(board) { return Trail {} }
  Trail { ..self, guesses: @guesses.filter(guess => board.can_change(guess.way.slot)) }
}

// The number of a slot's guess, counting from 1.
pub fn Trail.number_at(self, slot: Int) -> Int? {
  claim (result is none) == @guesses.all(guess => guess.way.slot != slot)
  claim if result is some(number) {
    1 <= number <= @guesses.size and @guesses[number - 1].way.slot == slot
  }

  (try @guesses.find_where(guess => guess.way.slot == slot)) + 1
}

pub spec fn Trail.crosses_out(self, board: Board, way: Way) -> Bool {
  @cross_outs.any(it => it.way == way and it.is_in_force(board))
}

// The ways that are crossed out on this board, whether or not they fit.
pub fn Trail.crossed_ways(self, board: Board) -> List<Way> {
  claim every way: Way { result.has(way) == @crosses_out(board, way) }

  @cross_outs.filter(it => it.is_in_force(board)).map(it => it.way)
}

// The fits of an empty slot that aren't crossed out.
pub fn Trail.fits_left(self, board: Board, slot: Int) -> List<Fit> {
  require 0 <= slot < board.size()
  claim every die: Int {
    every pose: Orientation {
      result.has(Fit { die, pose })
        == (fit.suits(board, slot, die, pose) and not @crosses_out(board, Way { die, slot, pose }))
    }
  }

  crossed = @crossed_ways(board)
  fit.fits(board, slot).filter(it => not crossed.has(Way { die: it.die, slot, pose: it.pose }))
}

// The dice that fit an empty slot, but only in ways that are crossed out.
pub fn Trail.crossed_dice(self, board: Board, slot: Int) -> List<Int> {
  require 0 <= slot < board.size()
  claim every die: Int {
    result.has(die)
      == ((any pose: Orientation { fit.suits(board, slot, die, pose) })
        and every pose: Orientation {
          if fit.suits(board, slot, die, pose) { @crosses_out(board, Way { die, slot, pose }) }
        })
  }

  (fits, left) = (fit.fits(board, slot), @fits_left(board, slot))
  board.tray().filter(die => fits.any(it => it.die == die) and not left.any(it => it.die == die))
}
