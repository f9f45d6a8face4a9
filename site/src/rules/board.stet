// Where the dice are, and the moves that change that. A board may break the puzzle's rules, since
// the player is free to make mistakes. judge.stet says whether it does.
import ./die { Pips }
import ./orientation { Orientation, upright }
import ./puzzle { Puzzle }
import ./side { Side }

// A die is known by its position in the puzzle's dice. One that's in no slot is in the tray.
pub type Board {
  pub readonly puzzle: Puzzle,
  pub readonly occupants: List<Int?>,     // The die in each slot.
  pub readonly is_fixed: List<Bool>,      // Whether each slot's die was given, and can't be moved.
  pub readonly poses: List<Orientation>,  // How each die lies, in the block or in the tray.
}
  claim @occupants.size == @size() and @is_fixed.size == @size() and @poses.size == @size()
  claim every slot in 0..@size() {
    if @occupants[slot] is some(die) { 0 <= die < @size() } else { not @is_fixed[slot] }
  }
  // No die is in two slots.
  claim every a in 0..@size() {
    every b in 0..@size() {
      a == b or @occupants[a] is none or @occupants[a] != @occupants[b]
    }
  }

pub fn Board.new(take puzzle: Puzzle) -> Board {
  size = puzzle.shape.size()
  Board {
    puzzle,
    occupants: List.filled(size, none),
    is_fixed: List.filled(size, false),
    poses: List.filled(size, upright),
  }
}

// The number of slots, which is also the number of dice.
pub fn Board.size(self) -> Size { @puzzle.shape.size() }

pub fn Board.slot_of(self, die: Int) -> Int? { @occupants.find(die) }

pub fn Board.empty_slots(self) -> List<Int> {
  @puzzle.shape.slots().filter(slot => @occupants[slot] is none)
}

// The dice that remain to be placed.
pub fn Board.tray(self) -> List<Int> {
  claim every die: Int {
    result.has(die) == (0 <= die < @size() and not @occupants.has(die))
  }

  @puzzle.shape.slots().filter(die => not @occupants.has(die))
}

pub fn Board.can_move(self, die: Int) -> Bool {
  claim result
    == (0 <= die < @size()
      and every slot in 0..@size() { not (@is_fixed[slot] and @occupants[slot] == die) })

  0 <= die < @size() and not (@slot_of(die) is some(slot) and @is_fixed[slot])
}

pub fn Board.can_change(self, slot: Int) -> Bool { 0 <= slot < @size() and not @is_fixed[slot] }

// The pips that a die turns toward `side`, wherever it is.
pub fn Board.die_shows(self, die: Int, side: Side) -> Pips {
  require 0 <= die < @size()

  @puzzle.dice[die].shows(@poses[die], side)
}

// The pips on one side of a slot, if it has a die.
pub fn Board.slot_shows(self, slot: Int, side: Side) -> Pips? {
  require 0 <= slot < @size()

  @die_shows(try @occupants[slot], side)
}

// Whether this board has the same puzzle as an earlier one, with the given dice just as they were.
pub spec fn Board.keeps_givens(self, earlier: Board) -> Bool {
  identical(@puzzle, earlier.puzzle)
    and @is_fixed == earlier.is_fixed
    and every slot in 0..@size() {
      if @is_fixed[slot] and earlier.occupants[slot] is some(die) {
        @occupants[slot] == die and @poses[die] == earlier.poses[die]
      }
    }
}

// Whether this board has all the dice that `earlier` has placed, in the same slots and
// orientations.
pub spec fn Board.continues(self, earlier: Board) -> Bool {
  identical(@puzzle, earlier.puzzle) and every slot in 0..earlier.size() {
    if earlier.occupants[slot] is some(die) {
      @occupants[slot] == die and @poses[die] == earlier.poses[die]
    }
  }
}

pub spec fn Board.is_full(self) -> Bool {
  every slot in 0..@size() { @occupants[slot] is not none }
}

// Whether the given dice are the only ones in the block.
pub spec fn Board.has_only_givens(self) -> Bool {
  every slot in 0..@size() { @is_fixed[slot] == (@occupants[slot] is not none) }
}

// Sets a die in a slot, from the tray or from another slot. A die that was there goes to the tray.
pub fn Board.place(edit self, die: Int, slot: Int) -> ignorable Bool {
  claim result == (old @can_move(die) and old @can_change(slot))
  claim if result { @occupants[slot] == die } else { identical(self, old self) }
  claim @keeps_givens(old self) and @poses == old @poses
  claim every other in 0..@size() {
    earlier = (old @occupants)[other]
    other == slot or @occupants[other] == if result and earlier == die { none } else { earlier }
  }

  if not (@can_move(die) and @can_change(slot)) { return false }
  if @slot_of(die) is some(from) { @occupants[from] = none }
  @occupants[slot] = die
  true
}

// Sends a slot's die back to the tray.
pub fn Board.lift(edit self, slot: Int) {
  claim if old @can_change(slot) { @occupants[slot] is none }
  claim @keeps_givens(old self) and @poses == old @poses
  claim every other in 0..@size() {
    other == slot or @occupants[other] == (old @occupants)[other]
  }

  if @can_change(slot) { @occupants[slot] = none }
}

// Turns a die where it is.
pub fn Board.orient(edit self, die: Int, pose: Orientation) {
  claim if old @can_move(die) { @poses[die] == pose }
  claim @keeps_givens(old self) and @occupants == old @occupants
  claim every other in 0..@size() { other == die or @poses[other] == (old @poses)[other] }

  if @can_move(die) { @poses[die] = pose }
}

// Makes a slot's die one of the given ones.
pub fn Board.fix(edit self, slot: Int) {
  require 0 <= slot < @size()

  if @occupants[slot] is not none { @is_fixed[slot] = true }
}
