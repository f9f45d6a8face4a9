// Says whether a board keeps the puzzle's two rules: faces that touch agree, and each wall shows
// its total.
import ./board { Board }
import ./die { Pips, most_pips }
import ./side { Side }

pub data Wall {
  side: Side,
  target: Int,
  total: Int,  // The pips that it shows so far.
  gaps: Int,   // How many of its faces have no die yet.
}

// A wall is `short` if it couldn't reach its target even with the most pips in every gap.
pub type Standing = unfinished | met | over | short

pub fn Wall.standing(self) -> Standing {
  claim (result == :met) == (@gaps == 0 and @total == @target)
  claim (result == :over) == (@total > @target)
  claim (result == :short) == (@total <= @target and @total + 9 * @gaps < @target)

  if @total > @target { return :over }
  if @total + @gaps * most_pips < @target { return :short }
  if @gaps == 0 { :met } else { :unfinished }
}

// Whether a slot's face is in the open air. This goes by the cells alone, so that the claims don't
// depend on how the code finds neighbors.
pub spec fn is_outside(board: Board, slot: Int, side: Side) -> Bool {
  cells = board.puzzle.shape.cells
  0 <= slot < cells.size and not cells.any(other => cells[slot].touches(side, other))
}

pub spec fn exposed_pips(board: Board, slot: Int, side: Side) -> Int {
  if is_outside(board, slot, side) { board.slot_shows(slot, side) else 0 } else { 0 }
}

pub spec fn is_gap(board: Board, slot: Int, side: Side) -> Bool {
  is_outside(board, slot, side) and board.occupants[slot] is none
}

pub spec fn wall_total(board: Board, side: Side) -> Int {
  range_list(0, board.size()).sum(slot => exposed_pips(board, slot, side))
}

// A wall is all of the exposed faces that look one way, such as every tread of a stair.
pub fn wall(board: Board, side: Side) -> Wall {
  claim result.side == side and result.target == board.puzzle.target(side)
  claim result.total == wall_total(board, side)
  claim result.gaps == range_list(0, board.size()).count(slot => is_gap(board, slot, side))

  var total = 0, gaps = 0
  for slot in 0..board.size() {
    if not board.puzzle.shape.is_exposed(slot, side) { continue }
    if board.slot_shows(slot, side) is some(pips) { total += pips } else { gaps += 1 }
  }

  Wall { side, target: board.puzzle.target(side), total, gaps }
}

pub fn walls(board: Board) -> List<Wall> {
  claim result.size == 6 and every side: Side { result[Int(side)] == wall(board, side) }

  Side.all.map(side => wall(board, side))
}

// Where two dice touch. The `other` slot is on that `side` of the first.
pub data Seam { slot: Int, side: Side, other: Int, pips: Pips, other_pips: Pips }

pub fn Seam.agrees(self) -> Bool { @pips == @other_pips }

pub fn Seam.involves(self, slot: Int) -> Bool { @slot == slot or @other == slot }

// Whether this side of this slot is one of the seam's two faces.
pub fn Seam.joins(self, slot: Int, side: Side) -> Bool {
  (@slot == slot and @side == side) or (@other == slot and @side == side.opposite())
}

// Whether two dice do touch there, and show those pips to each other.
pub spec fn is_real(board: Board, seam: Seam) -> Bool {
  cells = board.puzzle.shape.cells
  0 <= seam.slot < cells.size
    and 0 <= seam.other < cells.size
    and cells[seam.slot].touches(seam.side, cells[seam.other])
    and board.slot_shows(seam.slot, seam.side) == seam.pips
    and board.slot_shows(seam.other, seam.side.opposite()) == seam.other_pips
}

// The same two faces, from the other die.
pub spec fn Seam.flipped(self) -> Seam {
  Seam { slot: @other, side: @side.opposite(), other: @slot, pips: @other_pips, other_pips: @pips }
}

// How often a list has a pair of faces, from either die.
pub spec fn mentions(seams: [Seam], seam: Seam) -> Int {
  seams.count(it => it == seam) + seams.count(it => it == seam.flipped())
}

fn seam_at(board: Board, slot: Int, side: Side) -> Seam? {
  require 0 <= slot < board.size()
  claim every seam: Seam {
    (result == seam) == (is_real(board, seam) and seam.slot == slot and seam.side == side)
  }

  claim (result?.agrees() else true)
    == every other in 0..board.size() { is_peaceful(board, slot, side, other) }

  other = try board.puzzle.shape.neighbor(slot, side)
  pips = try board.slot_shows(slot, side)
  Seam { slot, side, other, pips, other_pips: try board.slot_shows(other, side.opposite()) }
}

// Whether the faces between two slots agree, or have no need to.
pub spec fn is_peaceful(board: Board, slot: Int, side: Side, other: Int) -> Bool {
  cells = board.puzzle.shape.cells
  if 0 <= slot < cells.size
      and 0 <= other < cells.size
      and cells[slot].touches(side, cells[other]) {
    (near, far) = (board.slot_shows(slot, side), board.slot_shows(other, side.opposite()))
    near is none or far is none or near == far
  } else {
    true
  }
}

pub spec fn all_faces_agree(board: Board) -> Bool {
  every slot in 0..board.size() {
    every side: Side {
      every other in 0..board.size() { is_peaceful(board, slot, side, other) }
    }
  }
}

// Every seam has just one slot from which it's on one of these sides.
const leading_sides: [Side; 3] = [:top, :south, :east]

// Each pair of touching faces, once.
pub fn seams(board: Board) -> List<Seam> {
  claim result.all(seam => seam.agrees()) == all_faces_agree(board)
  claim every seam: Seam { mentions(result, seam) == Int(is_real(board, seam)) }

  var found = List<Seam>()
  for slot in 0..board.size() {
    invariant found.all(seam => seam.agrees())
      == every done in 0..slot { leads_peacefully(board, done) }
    invariant every seam: Seam {
      found.count(it => it == seam) == Int(is_leading(board, seam) and seam.slot < slot)
    }

    found.append(seams_from(board, slot))
  }

  prove every seam: Seam { mentions(found, seam) == Int(is_real(board, seam)) } by {
    leads_one_way(board, seam)
  }

  found
}

spec fn leads_peacefully(board: Board, slot: Int) -> Bool {
  every other in 0..board.size() {
    is_peaceful(board, slot, :top, other)
      and is_peaceful(board, slot, :south, other)
      and is_peaceful(board, slot, :east, other)
  }
}

spec fn is_leading(board: Board, seam: Seam) -> Bool {
  is_real(board, seam) and seam.side is :top | :south | :east
}

proof fn leads_one_way(board: Board, seam: Seam) {
  claim Int(is_leading(board, seam)) + Int(is_leading(board, seam.flipped()))
    == Int(is_real(board, seam))
}

fn seams_from(board: Board, slot: Int) -> List<Seam> {
  require 0 <= slot < board.size()
  claim result.all(seam => seam.agrees()) == leads_peacefully(board, slot)
  claim every seam: Seam {
    result.count(it => it == seam) == Int(is_leading(board, seam) and seam.slot == slot)
  }

  leading_sides.filter_map(side => seam_at(board, slot, side))
}

pub fn disagreements(board: Board) -> List<Seam> {
  claim result.is_empty() == all_faces_agree(board)
  claim every seam: Seam {
    mentions(result, seam) == Int(is_real(board, seam) and seam.pips != seam.other_pips)
  }

  seams(board).filter(seam => not seam.agrees())
}

pub spec fn keeps_the_rules(board: Board) -> Bool {
  (every slot in 0..board.size() { board.occupants[slot] is not none })
    and all_faces_agree(board)
    and (every side: Side { wall_total(board, side) == board.puzzle.target(side) })
}

// Whether `finished` is a way to solve the puzzle by adding dice to `board`.
pub spec fn solves(finished: Board, board: Board) -> Bool {
  finished.continues(board) and keeps_the_rules(finished)
}

// A full board that has the same dice as a solved one, lying the same way, is solved too.
pub proof fn judges_alike(finished: Board, board: Board) {
  require solves(finished, board) and board.is_full()
  claim keeps_the_rules(board)

  prove every slot in 0..board.size() {
    every side: Side {
      board.slot_shows(slot, side) == finished.slot_shows(slot, side)
    }
  }

  prove every slot in 0..board.size() {
    every side: Side {
      every other in 0..board.size() {
        is_peaceful(board, slot, side, other) == is_peaceful(finished, slot, side, other)
      }
    }
  }

  prove every side: Side { wall_total(board, side) == wall_total(finished, side) } by {
    sum_same(
      range_list(0, board.size()),
      slot => exposed_pips(board, slot, side),
      slot => exposed_pips(finished, slot, side),
    )
  }
}

pub fn is_solved(board: Board) -> Bool {
  claim result == keeps_the_rules(board)

  board.occupants.all(die => die is not none)
    and disagreements(board).is_empty()
    and Side.all.all(side => wall(board, side).total == board.puzzle.target(side))
}
