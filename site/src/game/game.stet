// The game that's on the page. The views read it here, and change it through these functions.
import storage
import ../puzzles/deal_numbers { DealNumber }
import ../puzzles/levels { Level }
import ../rules/fit
import ../rules/judge
import ../rules/side { Side }
import ./play { Play }
import ./progress { Progress, SavedGame, medal_for, read_save }
import ./sound

// Earlier versions saved in `:local`. What they left stands in until this one's first save.
var earlier_save = read_save(Storage.get(:local, "block-of-dice") else "") else Progress()

// `:unsent` is the area that outlasts a crash of the browser.
live saved = storage.slot(
  "block-of-dice",
  @earlier_save,
  from_text: read_save,
  area: :unsent,
  on.outside_change: if not @is_saving { follow_other_tab() },
)

// The slot tells of a save that it had missed before it makes a change. Following it then would take
// back the move that's being saved.
var is_saving = false

pub var level = @saved.value.level
pub var deal_number = @saved.value.record(@level).game.deal
pub var play = @saved.value.record(@level).game.resume(@level)

// The slot that the pointer or the keyboard's focus is on.
pub var pointed_slot: Int? = none

// How many blocks have been finished since the page was opened.
pub var wins = 0

pub live progress = @saved.value
pub live board = @play.board
pub live trail = @play.trail
pub live seams = judge.seams(@board)
pub live is_solved = judge.is_solved(@board)
pub live walls = judge.walls(@board)
pub live hopeless_slots = fit.hopeless_slots(@board)

pub fn point_at(slot: Int?) { @pointed_slot = slot }

pub fn choose_die(die: Int) { change(it => it.choose_die(die)) }

pub fn choose_slot(slot: Int) { change(it => it.choose_slot(slot)) }

pub fn pick_up(die: Int) { change(it => it.pick_up(die)) }

pub fn let_go() { change(it => it.let_go()) }

pub fn roll(axis: Side) { change(it => it.roll(axis)) }

pub fn take_out() { change(it => it.take_out()) }

pub fn guess() { change(it => it.guess()) }

pub fn back_out() { change(it => it.back_out()) }

pub fn keep() { change(it => it.keep()) }

pub fn undo() { change(it => it.undo()) }

pub fn redo() { change(it => it.redo()) }

pub fn start_over() { change(it => it.start_over()) }

pub fn take_hint() { change(it => it.take_hint()) }

// Goes to a level, as the player last left it.
pub fn open(next: Level) {
  @level = next
  resume(@saved.value.record(next).game)
  save()
}

// Starts a deal of this level afresh, in place of the level's game.
pub fn open_deal(number: DealNumber) {
  resume(@saved.value.record(@level).fresh_game(number))
  save()
}

fn change(make_change: pure fn(edit Play)) {
  (before, trail_before) = (copy @board, copy @trail)
  make_change(edit @play)
  if @board == before and @trail == trail_before { return }
  save()
  if @is_solved {
    @wins += 1
    sound.chime()
  } else if @board.occupants != before.occupants {
    sound.knock()
  } else {
    sound.tick()
  }
}

fn resume(game: SavedGame) {
  @deal_number = game.deal
  @play = game.resume(@level)
  @pointed_slot = none
}

fn save() {
  (current, game, medal) = (@level, SavedGame.of(@play, @deal_number), medal_for(@play))
  known = copy @saved.value.record(current).game
  @is_saving = true
  @saved.change(it => it.keep_unless_overtaken(current, known, game, medal))
  @is_saving = false
  follow_other_tab()
}

// If another tab has played this level, its moves come here, or the next save would erase them.
fn follow_other_tab() {
  record = @saved.value.levels.get(@level) else return
  if record.game != SavedGame.of(@play, @deal_number) { resume(record.game) }
}
