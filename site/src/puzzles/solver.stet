// Works through a puzzle as a careful player would, always at the slot that has the fewest fits.
import ../rules/board { Board }
import ../rules/fit { Fit }

pub data Choice { slot: Int, fits: List<Fit> }

// The empty slot that the fewest of the remaining dice and orientations suit.
pub fn tightest_slot(board: Board) -> Choice? {
  board.empty_slots()
    .map(slot => Choice { slot, fits: fit.fits(board, slot) })
    .min_by(choice => choice.fits.size)
}

// Whether there's just one way to fill the board, which can be found and shown to be the only one
// with no more than `wrong_moves` moves that have to be taken back.
pub fn is_fair(take board: Board, wrong_moves: Int) -> Bool {
  var search = Search { moves_left: board.empty_slots().size + wrong_moves }
  search.explore(edit board)
  search.solutions == 1 and search.moves_left >= 0
}

type Search { moves_left: Int, solutions: Int = 0 }

fn Search.explore(edit self, edit board: Board) {
  choice = tightest_slot(board) else {
    @solutions += 1
    return
  }

  for next in choice.fits {
    @moves_left -= 1
    if @moves_left < 0 or @solutions > 1 { return }
    board.place(next.die, choice.slot)
    board.orient(next.die, next.pose)
    @explore(edit board)
    board.lift(choice.slot)
  }
}
