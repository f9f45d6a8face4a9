import ../rules/orientation { upright }
import ../rules/samples { step_with }

// The hand-made step, with its first die given.
pub fn new_play() -> Play {
  var start = step_with([0])
  start.fix(0)
  Play(Deal { start, answer: step_with([0, 1, 2]) })
}

test "a die and a slot can be chosen in either order" {
  var die_first = new_play(), slot_first = new_play()
  die_first.choose_die(2)
  die_first.choose_slot(1)
  slot_first.choose_slot(1)
  slot_first.choose_die(2)
  for play in [die_first, slot_first] {
    expect play.board.occupants == [0, 2, none] and play.focus == :slot(1)
  }
}

test "choosing a thing twice lets go of it" {
  var play = new_play()
  for _ in 0..2 { play.choose_die(1) }
  expect play.focus == :nothing
  for _ in 0..2 { play.choose_slot(1) }
  expect play.focus == :nothing
}

test "the next die goes to the hand, and not on top of the one that was just set" {
  var play = new_play()
  play.place(2, 1)
  play.choose_die(1)
  expect play.board.occupants == [0, 2, none] and play.focus == :hand(1)
}

test "a given die can be looked at, but not changed" {
  var play = new_play()
  play.choose_die(1)
  play.choose_slot(0)
  expect play.chosen_die() == 0 and not play.can_roll() and not play.can_take_out()
  play.roll(:top)
  play.take_out()
  expect play.board == play.deal.start and play.focus == :slot(0)
}

test "a die that's taken out stays as it was rolled" {
  var play = new_play()
  play.place(2, 1)
  play.roll(:east)
  play.take_out()
  expect play.focus == :hand(2) and play.board.tray() == [1, 2]
  expect play.board.poses == [upright, upright, upright.rolled(:east)]
}

test "a roll after the winning move does nothing" {
  var play = new_play()
  for slot in 1..3 { play.place(slot, slot) }
  play.roll(:top)
  expect judge.is_solved(play.board)
}
