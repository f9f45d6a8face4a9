// Works through a puzzle as a careful player would, always at the slot that has the fewest fits.
import ../rules/board { Board }
import ../rules/fair_warning
import ../rules/fit { Fit }
import ../rules/judge { solves }

pub data Choice { slot: Int, fits: List<Fit> }

// The empty slot that the fewest of the remaining dice and orientations suit.
pub fn tightest_slot(board: Board) -> Choice? {
  claim (result is none) == board.is_full()
  claim if result is some(choice) {
    0 <= choice.slot < board.size()
      and board.occupants[choice.slot] is none
      and choice.fits == fit.fits(board, choice.slot)
  }

  board.empty_slots()
    .map(slot => Choice { slot, fits: fit.fits(board, slot) })
    .min_by(choice => choice.fits.size)
}

pub spec fn has_no_second_solution(board: Board) -> Bool {
  every one: Board {
    every other: Board {
      if solves(one, board) and solves(other, board) { one.continues(other) }
    }
  }
}

// Whether there's just one way to fill the board, which can be found and shown to be the only one
// with no more than `wrong_moves` moves that have to be taken back.
pub fn is_fair(take board: Board, wrong_moves: Int) -> Bool {
  claim if result { has_no_second_solution(old board) }

  var search = Search { moves_left: board.empty_slots().size + wrong_moves }
  search.explore(edit board)
  search.solutions == 1 and search.moves_left >= 0
}

type Search { moves_left: Int, solutions: Size = 0 }

// Whether the search has had no reason to cut itself short.
spec fn Search.is_thorough(self) -> Bool { @moves_left >= 0 and @solutions <= 1 }

// Whether `finished` solves the board with one of these fits in the slot.
spec fn solves_by(finished: Board, board: Board, slot: Int, fits: [Fit]) -> Bool {
  solves(finished, board)
    and 0 <= slot < board.size()
    and finished.occupants[slot] is some(die)
    and fits.has(Fit { die, pose: finished.poses[die] })
}

fn Search.explore(edit self, edit board: Board) {
  claim board.continues(old board) and (old board).continues(board)
  claim @moves_left <= old @moves_left and @solutions >= old @solutions
  claim if @is_thorough() { has_no_second_solution(old board) }
  claim if @is_thorough() and @solutions == old @solutions {
    every finished: Board { not solves(finished, old board) }
  }

  choice = tightest_slot(board) else {
    @solutions += 1
    return
  }

  prove every finished: Board {
    if solves(finished, board) { solves_by(finished, board, choice.slot, choice.fits) }
  } by {
    if finished.occupants[choice.slot] is some(die) {
      fair_warning.solution_suits(board, finished, choice.slot, die)
    }
  }

  for at, next in choice.fits {
    invariant board.continues(old board) and (old board).continues(board)
    invariant @moves_left <= old @moves_left and @solutions >= old @solutions
    invariant if @is_thorough() and @solutions == old @solutions {
      every finished: Board {
        not solves_by(finished, old board, choice.slot, choice.fits[..at])
      }
    }

    invariant if @is_thorough() {
      every one: Board {
        every other: Board {
          if solves_by(one, old board, choice.slot, choice.fits[..at])
              and solves_by(other, old board, choice.slot, choice.fits[..at]) {
            one.continues(other)
          }
        }
      }
    }

    @moves_left -= 1
    if @moves_left < 0 or @solutions > 1 { return }
    board.place(next.die, choice.slot)
    board.orient(next.die, next.pose)
    prove every finished: Board {
      solves_by(finished, old board, choice.slot, choice.fits[..at + 1])
        == (solves_by(finished, old board, choice.slot, choice.fits[..at])
          or solves(finished, board))
    }

    @explore(edit board)
    board.lift(choice.slot)
  }
}
