// The proof that a warning never talks a player out of a block that they could have finished.
import ./board { Board }
import ./die { most_pips }
import ./fit
import ./judge { exposed_pips, is_gap, solves }
import ./side { Side }

// If there's any way to solve the puzzle by adding dice to a board, none of its slots is hopeless.
pub proof fn never_cries_wolf(board: Board, finished: Board, slot: Int) {
  require solves(finished, board)
  claim not fit.is_hopeless(board, slot)

  if 0 <= slot < board.size()
      and board.occupants[slot] is none
      and finished.occupants[slot] is some(die) {
    solution_suits(board, finished, slot, die)
  }
}

// The die that a solution has in an empty slot is one of those that suit it.
pub proof fn solution_suits(board: Board, finished: Board, slot: Int, die: Int) {
  require solves(finished, board)
  require 0 <= slot < board.size()
    and board.occupants[slot] is none
    and finished.occupants[slot] == die
  claim fit.suits(board, slot, die, finished.poses[die])

  prove every side: Side {
    fit.face_fits(board, slot, side, finished.die_shows(die, side))
  } by {
    meets_need(board, finished, slot, die, side)
  }
}

proof fn meets_need(board: Board, finished: Board, slot: Int, die: Int, side: Side) {
  require solves(finished, board)
  require 0 <= slot < board.size()
    and board.occupants[slot] is none
    and finished.occupants[slot] == die
  claim fit.face_fits(board, slot, side, finished.die_shows(die, side))

  if board.puzzle.shape.neighbor(slot, side) is some(other) {
    prove judge.is_peaceful(finished, slot, side, other)
  } else {
    fills_gaps(board, finished, slot, side, board.size())
  }
}

// Among the first `count` slots, what a wall gains is this slot's pips, and up to the most pips for
// each of its other gaps.
proof fn fills_gaps(board: Board, finished: Board, slot: Int, side: Side, count: Int) {
  require finished.continues(board) and is_gap(board, slot, side) and 0 <= count <= board.size()

  spec slots = range_list(0, count)
  spec gained = slots.sum(it => exposed_pips(finished, it, side))
    - slots.sum(it => exposed_pips(board, it, side))
  spec own = if slot < count { exposed_pips(finished, slot, side) } else { 0 }
  spec other_gaps = slots.count(it => is_gap(board, it, side)) - (if slot < count { 1 } else { 0 })
  claim own <= gained <= own + other_gaps * most_pips

  if count > 0 { fills_gaps(board, finished, slot, side, count - 1) }
}
