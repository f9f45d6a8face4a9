// What a slot asks of a die, and whether any of the remaining dice can give it.
import ./board { Board }
import ./die { Die, Pips, most_pips }
import ./judge { exposed_pips, is_gap, is_outside }
import ./orientation { Orientation, orientations }
import ./side { Side }

// What one side of a slot asks of the face that's turned to it.
pub type Need =
  | anything                        // It looks at an empty slot.
  | exactly(Pips)                   // It touches a die.
  | between(least: Int, most: Int)  // It's in a wall, whose total has to stay within reach.

pub fn Need.allows(self, pips: Pips) -> Bool {
  match self {
    :anything => true
    :exactly(wanted) => pips == wanted
    :between(least, most) => least <= pips <= most
  }
}

pub fn Need.choices(self) -> List<Pips> {
  claim every pips: Pips { result.has(pips) == @allows(pips) }

  List.filled_by(most_pips + 1, pips => Pips(pips)).filter(pips => @allows(pips))
}

// The rule for one face, as the README gives it. The face agrees with any die that it touches. And
// if it's in a wall, that's neither over its total, nor out of reach with nines in the other gaps.
pub spec fn face_fits(board: Board, slot: Int, side: Side, pips: Int) -> Bool {
  cells = board.puzzle.shape.cells
  slots = range_list(0, board.size())
  total = pips + slots.sum(it => if it == slot { 0 } else { exposed_pips(board, it, side) })
  other_gaps = slots.count(it => it != slot and is_gap(board, it, side))
  0 <= slot < board.size()
    and (every other in 0..board.size() {
      if cells[slot].touches(side, cells[other])
          and board.slot_shows(other, side.opposite()) is some(touched) {
        pips == touched
      }
    })
    and if is_outside(board, slot, side) {
      total <= board.puzzle.target(side) <= total + 9 * other_gaps
    }
}

// This goes by the other slots, so it's the same whether or not this one has a die.
pub fn need(board: Board, slot: Int, side: Side) -> Need {
  require 0 <= slot < board.size()
  claim every pips: Pips { result.allows(pips) == face_fits(board, slot, side, pips) }
  claim (result is :between(_, _)) == is_outside(board, slot, side)

  if board.puzzle.shape.neighbor(slot, side) is some(other) {
    return :exactly(board.slot_shows(other, side.opposite()) else return :anything)
  }

  wall = judge.wall(board, side)
  own_pips = board.slot_shows(slot, side)
  missing = wall.target - wall.total + (own_pips else 0)
  other_gaps = if own_pips is none { wall.gaps - 1 } else { wall.gaps }
  :between(least: missing - other_gaps * most_pips, most: missing)
}

// One of the remaining dice, turned so that it suits a slot.
pub data Fit { die: Int, pose: Orientation }

pub spec fn suits(board: Board, slot: Int, die: Int, pose: Orientation) -> Bool {
  0 <= slot < board.size()
    and 0 <= die < board.size()
    and not board.occupants.has(die)
    and every side: Side {
      face_fits(board, slot, side, board.puzzle.dice[die].shows(pose, side))
    }
}

// Tries every die in the tray in every orientation, and returns those that suit the slot.
pub fn fits(board: Board, slot: Int) -> List<Fit> {
  require 0 <= slot < board.size()
  claim result.all(fit => suits(board, slot, fit.die, fit.pose))
  claim every die in 0..board.size() {
    every pose: Orientation {
      if suits(board, slot, die, pose) { result.has(Fit { die, pose }) }
    }
  }

  needs = Side.all.map(side => need(board, slot, side))
  prove every side: Side { needs[Int(side)] == need(board, slot, side) }
  prove every die in 0..board.size() {
    every pose: Orientation {
      suits(board, slot, die, pose)
        == (not board.occupants.has(die) and meets(needs, board.puzzle.dice[die], pose))
    }
  }

  var found = List<Fit>()
  for die in 0..board.size() {
    invariant every tried in 0..die {
      every pose: Orientation {
        if suits(board, slot, tried, pose) { found.has(Fit { die: tried, pose }) }
      }
    }

    if not board.occupants.has(die) { found.append(fits_of_die(board, needs, die)) }
  }

  found
}

fn fits_of_die(board: Board, needs: [Need], die: Int) -> List<Fit> {
  require 0 <= die < board.size() and needs.size == Side.all.size
  claim result.all(fit => fit.die == die and meets(needs, board.puzzle.dice[die], fit.pose))
  claim every pose: Orientation {
    if meets(needs, board.puzzle.dice[die], pose) { result.has(Fit { die, pose }) }
  }

  prove every pose: Orientation { orientations.has(pose) } by {
    orientation.lists_all_twenty_four(pose)
  }

  orientations
    .filter(pose => meets(needs, board.puzzle.dice[die], pose))
    .map(pose => Fit { die, pose })
}

fn meets(needs: [Need], die: Die, pose: Orientation) -> Bool {
  require needs.size == Side.all.size
  claim result == every side: Side { needs[Int(side)].allows(die.shows(pose, side)) }

  Side.all.all(side => needs[Int(side)].allows(die.shows(pose, side)))
}

// The empty slots that none of the remaining dice can fill.
pub fn hopeless_slots(board: Board) -> List<Int> {
  claim result.all(slot => is_hopeless(board, slot))
  claim every slot in 0..board.size() {
    if is_hopeless(board, slot) { result.has(slot) }
  }

  board.puzzle.shape.slots().filter(slot => has_no_fit(board, slot))
}

fn has_no_fit(board: Board, slot: Int) -> Bool {
  require 0 <= slot < board.size()
  claim result == is_hopeless(board, slot)

  board.occupants[slot] is none and fits(board, slot).is_empty()
}

pub spec fn is_hopeless(board: Board, slot: Int) -> Bool {
  0 <= slot < board.size() and board.occupants[slot] is none and every die in 0..board.size() {
    every pose: Orientation { not suits(board, slot, die, pose) }
  }
}
