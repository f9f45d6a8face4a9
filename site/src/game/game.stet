// The game that's on the page. The views read it here, and make their moves through these
// functions. They change the level or the deal through navigation.stet.
import widgets/toasts
import ../puzzles/deal_numbers { DealNumber }
import ../puzzles/levels { Level }
import ../rules/fit
import ../rules/judge
import ../rules/side { Side }
import ../saving/browser_save { browser_save }
import ../saving/medal { medal_for }
import ../saving/saved_game { SavedGame }
import ./play { Play }
import ./sound

live saved = browser_save(on.outside_change: follow_save())

pub var level = @saved.progress.level
pub var deal_number = @saved.progress.record(@level).game.deal
pub var play = @saved.progress.record(@level).game.resume(@level)

// The slot that the pointer or the keyboard's focus is on.
pub var pointed_slot: Int? = none

// How many blocks have been finished since the page was opened.
pub var wins = 0

pub live progress = @saved.progress
pub live current = SavedGame.of(@play, @deal_number)
pub live board = @play.board
pub live trail = @play.trail
pub live seams = judge.seams(@board)
pub live is_solved = judge.is_solved(@board)
pub live walls = judge.walls(@board)
pub live hopeless_slots = fit.hopeless_slots(@board)

task tell_of_lost_save {
  run while @saved.is_unreadable

  toasts.show("Your saved games couldn't be read.", kind: :error, duration: 0s)
}

pub fn point_at(slot: Int?) { @pointed_slot = slot }

pub fn choose_die(die: Int) { change(it => it.choose_die(die)) }

pub fn choose_slot(slot: Int) { change(it => it.choose_slot(slot)) }

pub fn pick_up(die: Int) { change(it => it.pick_up(die)) }

pub fn let_go() { change(it => it.let_go()) }

pub fn roll(axis: Side) { change(it => it.roll(axis)) }

pub fn take_out() { change(it => it.take_out()) }

pub fn guess() { change(it => it.guess()) }

pub fn back_out() { change(it => it.back_out()) }

pub fn keep() { change(it => it.keep()) }

pub fn undo() { change(it => it.undo()) }

pub fn redo() { change(it => it.redo()) }

pub fn start_over() { change(it => it.start_over()) }

pub fn take_hint() { change(it => it.take_hint()) }

// Opens a level, as the player last left it.
pub fn open_level(next: Level) {
  @level = next
  resume(@saved.progress.record(next).game)
  save()
}

// Starts a deal of this level afresh, in place of the level's game.
pub fn open_deal(number: DealNumber) {
  resume(@saved.progress.record(@level).fresh_game(number))
  save()
}

fn change(make_change: pure fn(edit Play)) {
  (before, trail_before) = (copy @board, copy @trail)
  make_change(edit @play)
  if @board == before and @trail == trail_before { return }
  save()
  if @is_solved {
    @wins += 1
    sound.chime()
  } else if @board.occupants != before.occupants {
    sound.knock()
  } else {
    sound.tick()
  }
}

fn resume(game: SavedGame) {
  @deal_number = game.deal
  @play = game.resume(@level)
  @pointed_slot = none
}

fn save() {
  @saved.add_game(@level, @current, medal_for(@play))
  follow_save()
}

// Shows the save's game of this level, if that isn't the one on the page. Another tab may have
// played it, or this tab's own move may just have been dropped, or had other hints added to it.
fn follow_save() {
  record = @saved.progress.levels.get(@level) else return
  if record.game != @current { resume(record.game) }
}
