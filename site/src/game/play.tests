import ../puzzles/dealer { step_deal }
import ../puzzles/levels { Level }
import ../rules/orientation { upright }

pub fn new_play() -> Play { Play(step_deal()) }

test "a die and a slot can be chosen in either order" {
  var die_first = new_play(), slot_first = new_play()
  die_first.choose_die(2)
  die_first.choose_slot(1)
  slot_first.choose_slot(1)
  slot_first.choose_die(2)
  for play in [die_first, slot_first] {
    expect play.board.occupants == [0, 2, none] and play.focus == :slot(1)
  }
}

test "choosing a thing twice lets go of it" {
  var play = new_play()
  for _ in 0..2 { play.choose_die(1) }
  expect play.focus == :nothing
  for _ in 0..2 { play.choose_slot(1) }
  expect play.focus == :nothing
}

test "the next die goes to the hand, and not on top of the one that was just set" {
  var play = new_play()
  play.place(2, 1)
  play.choose_die(1)
  expect play.board.occupants == [0, 2, none] and play.focus == :hand(1)
}

test "a given die can be looked at, but not changed" {
  var play = new_play()
  play.choose_die(1)
  play.choose_slot(0)
  expect play.chosen_die() == 0 and not play.can_roll() and not play.can_take_out()
  play.roll(:top)
  play.take_out()
  expect play.board == play.deal.start and play.focus == :slot(0)
}

test "a die that's taken out stays as it was rolled" {
  var play = new_play()
  play.place(2, 1)
  play.roll(:east)
  play.take_out()
  expect play.focus == :hand(2) and play.board.tray() == [1, 2]
  expect play.board.poses == [upright, upright, upright.rolled(:east)]
}

test "a roll after the winning move does nothing" {
  var play = new_play()
  for slot in 1..3 { play.place(slot, slot) }
  play.roll(:top)
  expect judge.is_solved(play.board)
}

test "undo and redo step through the moves, with the die that was chosen for each" {
  var play = new_play()
  play.choose_die(2)
  play.choose_slot(1)
  play.roll(:top)
  rolled = play.board
  play.undo()
  expect play.board.poses[2] == upright and play.focus == :slot(1)
  play.undo()
  expect play.board == play.deal.start and play.focus == :hand(2) and not play.history.can_undo()
  for _ in 0..2 { play.redo() }
  expect play.board == rolled
}

test "starting over can be undone, and doesn't forgive a hint" {
  var play = new_play()
  play.take_hint()
  hinted = play.board
  play.start_over()
  expect play.board == play.deal.start and play.hints_used == 1 and play.hint is none
  play.undo()
  expect play.board == hinted
}

pub type Index = Int where 0 <= it < 27

pub type Step =
  | die(Index)
  | slot(Index)
  | drop(Index, Index)
  | roll(Side)
  | take_out
  | undo
  | redo
  | hint
  | start_over
  | guess
  | back_out
  | keep

pub fn take_step(edit play: Play, step: Step) {
  size = play.board.size()
  match step {
    :die(die) => if play.board.tray().has(die % size) { play.choose_die(die % size) }
    :slot(slot) => play.choose_slot(slot % size)
    :drop(die, slot) => play.place(die % size, slot % size)
    :roll(axis) => play.roll(axis)
    :take_out => play.take_out()
    :undo => play.undo()
    :redo => play.redo()
    :hint => play.take_hint()
    :start_over => play.start_over()
    :guess => play.guess()
    :back_out => play.back_out()
    :keep => play.keep()
  }
}

const stairs = dealer.deal(:stairs, 1)

test "whatever the player has done, two hints for each loose die finish the block" (
  steps: List<Step>,
) {
  var play = Play(stairs)
  for step in steps {
    take_step(edit play, step)
    if play.focus is :hand(die) { expect play.board.tray().has(die) }
  }

  for _ in 0..2 * stairs.start.tray().size { play.take_hint() }
  expect judge.is_solved(play.board)
}

test "on any level, undo and redo agree with a plain list of the boards so far" (
  level: Level,
  steps: List<Step>,
) {
  var play = Play(dealer.deal(level, 1))
  var boards: List<(Board, Trail)> = [(play.board, play.trail)], at = 0
  for step in steps {
    take_step(edit play, step)
    match step {
      :undo => at = max(at - 1, 0)
      :redo => at = min(at + 1, boards.size - 1)
      else => if (play.board, play.trail) != boards[at] {
        at += 1
        boards.truncate(at)
        boards.push((play.board, play.trail))
      }
    }

    expect (play.board, play.trail) == boards[at]
    expect (play.history.can_undo(), play.history.can_redo()) == (at > 0, at < boards.size - 1)
    if play.focus is :hand(die) { expect play.board.tray().has(die) }
  }
}

test "an unfinished game has work to lose just when its save differs from a new game's" (
  steps: List<Step>,
) {
  var play = Play(stairs)
  for step in steps {
    take_step(edit play, step)
    is_begun = placings_of(play.board) != placings_of(stairs.start) or play.trail != Trail {}
    expect play.has_work_to_lose() == (is_begun and not judge.is_solved(play.board))
  }
}
