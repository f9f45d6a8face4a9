// The keyboard's shortcuts.
import widgets/shortcuts { Command }
import ../space/roll { Roll }
import ./game
import ./viewpoint

pub type Shortcut =
  | roll(Roll)
  | take_out
  | let_go
  | explode
  | walk(Int)
  | undo
  | redo
  | hint
  | guess
  | back_out
  | keep

pub const commands: List<Command<Shortcut>> = [
  Command { id: :roll(:up), label: "Roll up", keys: "up" },
  Command { id: :roll(:down), label: "Roll down", keys: "down" },
  Command { id: :roll(:left), label: "Roll left", keys: "left" },
  Command { id: :roll(:right), label: "Roll right", keys: "right" },
  Command { id: :roll(:twist_left), label: "Twist left", keys: "q" },
  Command { id: :roll(:twist_right), label: "Twist right", keys: "e" },
  Command { id: :take_out, label: "Take out", keys: "backspace" },
  Command { id: :let_go, label: "Let go", keys: "escape" },
  Command { id: :walk(-1), label: "Walk round to the left", keys: "a" },
  Command { id: :walk(1), label: "Walk round to the right", keys: "d" },
  Command { id: :explode, label: "Explode or close up", keys: "x" },
  Command { id: :hint, label: "Hint", keys: "h" },
  Command { id: :guess, label: "Guess", keys: "g" },
  Command { id: :back_out, label: "Back out", keys: "b" },
  Command { id: :keep, label: "Keep", keys: "k" },
  Command { id: :undo, label: "Undo", keys: "mod+z" },
  Command { id: :redo, label: "Redo", keys: "mod+shift+z" },
]

var listener = shortcuts.Listener()

pub fn press(event: KeyEvent) {
  shortcut = @listener.press(event, commands) else return

  // A key that's held down would otherwise give away the whole puzzle in hints.
  if event.repeat and shortcut is not (:undo | :redo) { return }
  match shortcut {
    :roll(way) => viewpoint.roll_die(way)
    :take_out => game.take_out()
    :let_go => game.let_go()
    :explode => viewpoint.toggle_open()
    :walk(quarter_turns) => viewpoint.walk_round(quarter_turns)
    :undo => game.undo()
    :redo => game.redo()
    :hint => game.take_hint()
    :guess => game.guess()
    :back_out => game.back_out()
    :keep => game.keep()
  }
}
