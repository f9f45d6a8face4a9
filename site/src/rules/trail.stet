// The player's guesses, and the ways that they've crossed out. These are only opinions, so they're
// kept apart from the board, where neither the judge nor a hint can see them.
import ./board { Board }
import ./fit { Fit }
import ./judge
import ./orientation { Orientation }
import ./placing { Placing, set_up }

// One die, in one slot, lying one way round.
pub data Way { die: Int, slot: Int, pose: Orientation }

// `dice` has every die as it was at the marking.
pub data Guess { way: Way, dice: List<Placing> }

// `among` has the player's other dice that were in the block. The given ones never move.
pub data CrossOut { way: Way, among: List<Way> }

// The latest guess is the last.
pub data Trail { guesses: List<Guess> = [], cross_outs: List<CrossOut> = [] }

// The way that a slot's die lies, if it's one of the player's.
pub fn way_in(board: Board, slot: Int) -> Way? {
  if not board.can_change(slot) { return none }
  die = try board.occupants[slot]
  Way { die, slot, pose: board.poses[die] }
}

// The board as it was at the marking, but with the guessed die in the tray.
pub fn Guess.backed_out(self, start: Board) -> Board {
  var board = set_up(start, @dice)
  board.lift(@way.slot)
  board
}

pub fn CrossOut.new(way: Way, board: Board) -> CrossOut {
  CrossOut { way, among: board.puzzle.shape.slots().filter_map(slot => way_in(board, slot)) }
}

pub fn CrossOut.is_in_force(self, board: Board) -> Bool {
  @among.all(way => way_in(board, way.slot) == way)
}

pub fn Trail.is_empty(self) -> Bool { @guesses.is_empty() and @cross_outs.is_empty() }

// What a board keeps of a trail. A finished block keeps nothing, and only a damaged save could have
// a guess outside the player's slots.
pub fn Trail.left_on(self, board: Board) -> Trail {
  if judge.is_solved(board) { return Trail {} }
  Trail { ..self, guesses: @guesses.filter(guess => board.can_change(guess.way.slot)) }
}

// The number of a slot's guess, counting from 1.
pub fn Trail.number_at(self, slot: Int) -> Int? {
  (try @guesses.find_where(guess => guess.way.slot == slot)) + 1
}

// The ways that are crossed out on this board, whether or not they fit.
pub fn Trail.crossed_ways(self, board: Board) -> List<Way> {
  @cross_outs.filter(it => it.is_in_force(board)).map(it => it.way)
}

// The fits of an empty slot that aren't crossed out.
pub fn Trail.fits_left(self, board: Board, slot: Int) -> List<Fit> {
  require 0 <= slot < board.size()

  crossed = @crossed_ways(board)
  fit.fits(board, slot).filter(it => not crossed.has(Way { die: it.die, slot, pose: it.pose }))
}

// The dice that fit an empty slot, but only in ways that are crossed out.
pub fn Trail.crossed_dice(self, board: Board, slot: Int) -> List<Int> {
  require 0 <= slot < board.size()

  (fits, left) = (fit.fits(board, slot), @fits_left(board, slot))
  board.tray().filter(die => fits.any(it => it.die == die) and not left.any(it => it.die == die))
}
