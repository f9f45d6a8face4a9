// One puzzle as it's being played: the board, and what the player has chosen and marked on it.
import extra/undo { History }
import ../puzzles/dealer { Deal }
import ../rules/board { Board }
import ../rules/judge
import ../rules/placing { Placing, is_noted, placings_of, set_up }
import ../rules/side { Side }
import ../rules/trail { CrossOut, Guess, Trail, Way, is_backed_out, way_in }
import ./hint { Hint }

// A die in the hand is still in the tray, as far as the board knows.
pub type Focus = nothing | hand(Int) | slot(Int)

pub type Play {
  pub readonly deal: Deal,
  pub readonly board: Board,
  pub readonly trail: Trail = Trail {},
  pub readonly focus: Focus = :nothing,
  pub readonly hints_used: Size = 0,
  pub readonly hint: Hint? = none,  // What a hint has just done, until the player goes on.
  pub readonly history: History<(List<Placing>, Trail, Focus)> = History.new(),
}
  // The given dice never move.
  claim @board.keeps_givens(@deal.start)
  // A finished block has no guesses or cross-outs, and no guess is on a given die.
  claim @trail.suits(@board)
  // No move changes the puzzle or forgives a hint, and only a hint counts as one.
  claim every method {
    identical(@deal, old @deal) and @hints_used >= old @hints_used
  }
  claim every method except [take_hint] { @hints_used == old @hints_used }
  // Guesses and cross-outs stay as they were made, whatever is moved or hinted, until the block is
  // finished.
  claim every pub method except [guess, back_out, keep, start_over, undo, redo] {
    @trail == old @trail or judge.keeps_the_rules(@board)
  }

pub fn Play.new(take deal: Deal) -> Play { Play { board: deal.start, deal } }

pub fn Play.resumed(take deal: Deal, placings: [Placing], trail: Trail, hints_used: Size) -> Play {
  board = set_up(deal.start, placings)
  Play { trail: trail.left_on(board), board, deal, hints_used }
}

// The die that's in the hand or in the chosen slot.
pub fn Play.chosen_die(self) -> Int? {
  match @focus {
    :nothing => none
    :hand(die) => die
    :slot(slot) => @board.occupants[slot]
  }
}

pub fn Play.chosen_slot(self) -> Int? {
  if @focus is :slot(slot) { slot } else { none }
}

pub fn Play.can_roll(self) -> Bool { @chosen_die() is some(die) and @board.can_move(die) }

pub fn Play.can_take_out(self) -> Bool { @can_roll() and @focus is :slot(_) }

pub fn Play.chosen_empty_slot(self) -> Int? {
  if @chosen_die() is none { @chosen_slot() } else { none }
}

// The way that the chosen slot's die lies, if it's one of the player's.
pub fn Play.chosen_way(self) -> Way? { way_in(@board, try @chosen_slot()) }

pub fn Play.can_guess(self) -> Bool {
  claim result
    == (@focus is :slot(slot)
      and @board.can_change(slot)
      and @board.occupants[slot] is not none
      and @trail.guesses.all(guess => guess.way.slot != slot)
      and not judge.keeps_the_rules(@board))

  @chosen_way() is some(way) and @trail.number_at(way.slot) is none and not judge.is_solved(@board)
}

pub fn Play.has_guess(self) -> Bool { not @trail.guesses.is_empty() }

pub fn Play.is_as_dealt(self) -> Bool { @board == @deal.start and @trail.is_empty() }

// A finished block has earned its star, so there's nothing more to lose by giving it up.
pub fn Play.has_work_to_lose(self) -> Bool {
  spec has_marks = @trail.guesses.size + @trail.cross_outs.size > 0
  claim result == ((@board != @deal.start or has_marks) and not judge.keeps_the_rules(@board))

  not @is_as_dealt() and not judge.is_solved(@board)
}

// A die from the tray goes in the chosen slot if that's empty, and otherwise into the hand.
pub fn Play.choose_die(edit self, die: Int) {
  match @focus {
    :slot(slot) if @board.occupants[slot] is none => @place(die, slot)
    :hand(held) if held == die => @choose(:nothing)
    else => @choose(:hand(die))
  }
}

// A slot takes the die that's in the hand, if it can, and becomes the chosen one.
pub fn Play.choose_slot(edit self, slot: Int) {
  match @focus {
    :hand(die) if @board.can_change(slot) => @place(die, slot)
    :slot(chosen) if chosen == slot => @choose(:nothing)
    else => @choose(:slot(slot))
  }
}

pub fn Play.pick_up(edit self, die: Int) { @choose(:hand(die)) }

pub fn Play.let_go(edit self) { @choose(:nothing) }

pub fn Play.place(edit self, die: Int, slot: Int) {
  var next = copy @board
  if next.place(die, slot) { @move_to(next, @trail, :slot(slot)) }
}

// Gives the chosen die a quarter turn, counterclockwise as seen from `axis`.
pub fn Play.roll(edit self, axis: Side) {
  claim @board.occupants == old @board.occupants
  claim every die in 0..@board.size() {
    pose = (old @board).poses[die]
    is_rolled = old @chosen_die() == die and (old @board).can_move(die)
    @board.poses[die] == if is_rolled { pose.rolled(axis) } else { pose }
  }

  die = @chosen_die() else return
  var next = copy @board
  next.orient(die, next.poses[die].rolled(axis))
  @move_to(next, @trail, @focus)
}

// Moves the chosen slot's die to the hand.
pub fn Play.take_out(edit self) {
  if not @can_take_out() { return }
  (some(die), some(slot)) = (@chosen_die(), @chosen_slot()) else return
  var next = copy @board
  next.lift(slot)
  @move_to(next, @trail, :hand(die))
}

// Marks the way that the chosen slot's die lies, whether or not it fits.
pub fn Play.guess(edit self) {
  claim @board == old @board and @trail.cross_outs == old @trail.cross_outs
  claim if old @can_guess() {
    @trail.guesses.last() is some(latest)
      and @trail.guesses == old @trail.guesses + [latest]
      and old @chosen_way() == latest.way
      and is_noted(@board, @deal.start, latest.dice)
  } else {
    identical(self, old self)
  }

  if not @can_guess() { return }
  way = @chosen_way() else return
  var next = copy @trail
  next.guesses.push(Guess { way, dice: placings_of(@board) })
  @move_to(@board, next, @focus)
}

// Ends the latest guess by going back to its marking, and crosses out its way.
pub fn Play.back_out(edit self) {
  claim if not old @has_guess() { identical(self, old self) }
  claim if old @trail.guesses.last() is some(latest) {
    old @trail.guesses == @trail.guesses + [latest]
      and @focus == :slot(latest.way.slot)
      and every marked: Board {
        if is_noted(marked, @deal.start, latest.dice) {
          is_backed_out(@board, marked, latest.way.slot)
        }
      }
  }

  // From now on that way is crossed out among these dice, and nothing else is that wasn't before.
  claim if old @trail.guesses.last() is some(latest) {
    every later: Board {
      every way: Way {
        if later.keeps_givens(@board) {
          @trail.crosses_out(later, way)
            == ((old @trail).crosses_out(later, way)
              or (way == latest.way and later.continues(@board)))
        }
      }
    }
  }

  var next = copy @trail
  latest = next.guesses.pop() else return
  board = latest.backed_out(@deal.start)
  crossed = CrossOut(latest.way, board)
  if not next.cross_outs.has(crossed) { next.cross_outs.push(crossed) }
  @move_to(board, next, :slot(latest.way.slot))
}

// Ends the latest guess, and leaves everything else as it is.
pub fn Play.keep(edit self) {
  claim @board == old @board and @trail.cross_outs == old @trail.cross_outs
  claim if old @trail.guesses.last() is some(latest) {
    old @trail.guesses == @trail.guesses + [latest]
  } else {
    identical(self, old self)
  }

  var next = copy @trail
  if next.guesses.pop() is not none { @move_to(@board, next, @focus) }
}

// Clears the player's dice and trail away. The hints that were used still count.
pub fn Play.start_over(edit self) {
  claim @is_as_dealt()

  @move_to(copy @deal.start, Trail {}, :nothing)
}

pub fn Play.take_hint(edit self) {
  spec was_solved = judge.keeps_the_rules(old @board)
  claim if was_solved { identical(self, old self) } else { @hints_used == old @hints_used + 1 }
  claim if not was_solved {
    @hint is some(given)
      and hint.is_sound(given, old @board, @deal.answer)
      and hint.is_one_move_nearer(@board, old @board, @deal.answer, given.slot())
  }

  // Which hint it is goes by the dice alone, whatever has been guessed or crossed out.
  claim if not was_solved { @hint == hint.for_board(old @board, @deal.answer) }

  // A hint never undoes any work that could have led to a solution.
  claim every finished: Board {
    if judge.solves(finished, old @board) {
      @board.continues(old @board) and finished.continues(@board)
    }
  }

  proof dealer.only_the_answer_is_solved(@deal, @board)
  given = hint.for_board(@board, @deal.answer) else return
  var next = copy @board
  given.apply(edit next)
  @move_to(next, @trail, if given is :take_out(die, _) { :hand(die) } else { :slot(given.slot()) })
  @hints_used += 1
  @hint = given
}

pub fn Play.undo(edit self) {
  var state = (placings_of(@board), copy @trail, copy @focus)
  if @history.undo(edit state) { @show(set_up(@deal.start, state.0), state.1, state.2) }
}

pub fn Play.redo(edit self) {
  var state = (placings_of(@board), copy @trail, copy @focus)
  if @history.redo(edit state) { @show(set_up(@deal.start, state.0), state.1, state.2) }
}

fn Play.move_to(edit self, take next: Board, take trail: Trail, take focus: Focus) {
  proved require next.keeps_givens(@deal.start)

  if next != @board or trail != @trail { @history.record((placings_of(@board), @trail, @focus)) }

  // The last move lets go of its die, so that one key too many can't spoil the finished block.
  @show(next, trail, if judge.is_solved(next) { :nothing } else { focus })
}

fn Play.show(edit self, take board: Board, take trail: Trail, take focus: Focus) {
  proved require board.keeps_givens(@deal.start)

  @trail = trail.left_on(board)
  @board = board
  @choose(focus)
}

fn Play.choose(edit self, take focus: Focus) {
  @focus = focus
  @hint = none
}
