// The game that's on the page. The views read it here, and change it through these functions.
import ../puzzles/dealer
import ../rules/fit
import ../rules/judge
import ../rules/side { Side }
import ./play { Play }

pub var play = Play(dealer.deal(:corner, 1))

// The slot that the pointer or the keyboard's focus is on.
pub var pointed_slot: Int? = none

pub live board = @play.board
pub live seams = judge.seams(@board)
pub live is_solved = judge.is_solved(@board)
pub live walls = judge.walls(@board)
pub live hopeless_slots = fit.hopeless_slots(@board)

pub fn point_at(slot: Int?) { @pointed_slot = slot }

pub fn choose_die(die: Int) { @play.choose_die(die) }

pub fn choose_slot(slot: Int) { @play.choose_slot(slot) }

pub fn let_go() { @play.let_go() }

pub fn roll(axis: Side) { @play.roll(axis) }

pub fn take_out() { @play.take_out() }

pub fn undo() { @play.undo() }

pub fn redo() { @play.redo() }

pub fn start_over() { @play.start_over() }

pub fn take_hint() { @play.take_hint() }
