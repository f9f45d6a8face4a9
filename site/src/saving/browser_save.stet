// Keeps the player's progress in the browser, where every tab shares it.
import storage
import ../puzzles/levels { Level }
import ./medal { Medal }
import ./merging { merged }
import ./progress { Progress }
import ./reading { read_save }
import ./saved_game { SavedGame }

const save_key = "block-of-dice"

// How a tab stands with the save.
// 1. It opens in step. The slot holds its progress, and takes in what other tabs save.
// 2. Each move makes it write. If it had missed a save, the slot tells of that before the move is
//    added. That news isn't passed on, since following it would take the move back.
// 3. If the write succeeds it's in step again, and otherwise it's out of room. A slot that has
//    failed neither takes in another tab's save nor adds to it. So until a write succeeds, the tab
//    holds its own progress, watches the storage itself, and writes the merge of the two.
type State = in_step | writing | out_of_room(base: Progress, mine: Progress)

// `on.outside_change` runs when another tab's save has been taken in, other than by `add_game`.
pub helper browser_save(on.outside_change) {
  var state = State.in_step

  // Older versions saved in `:local`. What they left stands in until this one's first save.
  var old_version_text = Storage.get(:local, save_key)
  live old_version = read_save(@old_version_text else "")

  // `:unsent` is the area that outlasts a crash of the browser.
  live slot = storage.slot(
    save_key,
    @old_version else Progress(),
    from_text: read_save,
    area: :unsent,
    on.outside_change: if @state is :in_step { on.outside_change() },
  )

  live watch = storage.watch(
    save_key,
    on.outside_change: if @state is :out_of_room(base, mine) {
      latest = read_latest()
      @state = :out_of_room(base: latest, mine: merged(base, mine, latest))
      on.outside_change()
    },
  )

  pub live progress = if @state is :out_of_room(_, mine) { mine } else { @slot.value }

  pub live is_unreadable = @slot.is_unreadable
    or (@slot.found is none and @old_version_text is not none and @old_version is none)

  // Afterward `progress` may have another game for this level, if this tab had missed a save.
  pub fn add_game(level: Level, game: SavedGame, medal: Medal) {
    known = copy @progress.record(level).game
    if replace(edit @state, :writing) is :out_of_room(base, mine) {
      var next = merged(base, mine, read_latest())
      next.add_game_unless_overtaken(level, known, game, medal)
      @slot.set(next)
    } else {
      @slot.change(it => it.add_game_unless_overtaken(level, known, game, medal))
    }

    @state = if @slot.has_failed {
      :out_of_room(base: read_latest(), mine: @slot.value)
    } else {
      :in_step
    }
  }

  fn read_latest() -> Progress {
    read_save(Storage.get(:unsent, save_key) else "") else @old_version else Progress()
  }
}
