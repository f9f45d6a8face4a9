// Keeps the player's progress in the browser, where every tab shares it.
import storage
import ../puzzles/levels { Level }
import ./medal { Medal }
import ./merging { merged }
import ./progress { Progress }
import ./reading { read_save }
import ./saved_game { SavedGame }

const save_key = "block-of-dice"

// The save that this tab was last brought up to date with, and its own progress since.
data Unsaved { base: Progress, mine: Progress }

// `on.change` runs after each `add_game`, and whenever another tab's save has been taken in.
pub helper browser_save(on.change) {
  // Earlier versions saved in `:local`. What they left stands in until this one's first save.
  var earlier_text = Storage.get(:local, save_key)
  live earlier = read_save(@earlier_text else "")

  // `:unsent` is the area that outlasts a crash of the browser.
  live slot = storage.slot(
    save_key,
    @earlier else Progress(),
    from_text: read_save,
    area: :unsent,
    on.outside_change: if not @is_saving { on.change() },
  )

  // The slot tells of a save that it had missed before it makes a change. Following it then would
  // take back the move that's being saved.
  var is_saving = false

  // Once a save has failed, the slot neither takes in another tab's nor adds to it. So until one
  // succeeds, both are done here.
  var unsaved: Unsaved? = none

  live other_tabs = storage.watch(
    save_key,
    on.outside_change: if @unsaved is not none {
      catch_up()
      on.change()
    },
  )

  pub live progress = @unsaved?.mine else @slot.value

  pub live is_unreadable =
    @slot.is_unreadable or (@slot.found is none and @earlier_text is not none and @earlier is none)

  pub fn add_game(level: Level, game: SavedGame, medal: Medal) {
    known = copy @progress.record(level).game
    @is_saving = true
    catch_up()
    if @unsaved is none {
      @slot.change(it => it.add_game_unless_overtaken(level, known, game, medal))
    } else {
      var next = copy @progress
      next.add_game_unless_overtaken(level, known, game, medal)
      @slot.set(next)
    }

    @unsaved = if @slot.has_failed {
      Unsaved { base: stored(), mine: @slot.value }
    } else {
      none
    }

    @is_saving = false
    on.change()
  }

  fn catch_up() {
    Unsaved { base, mine } = @unsaved else return
    latest = stored()
    @unsaved = Unsaved { base: latest, mine: merged(base, mine, latest) }
  }

  fn stored() -> Progress {
    read_save(Storage.get(:unsent, save_key) else "") else @earlier else Progress()
  }
}
