// The dice that are still to be placed.
import ../game/game
import ../game/viewpoint
import ../game/words
import ../paint/die_picture { DiePicture }
import ../paint/pips
import ../space/camera { Angle }
import ../space/roll { angle_facing }
import ../space/rotation { Rotation }
import ./die_canvas { DieCanvas }

pub view Tray() {
  <ul class="tray" aria-label="Tray" tabindex="-1">
    for die in game.board.tray() { <li><TrayDie die={die}/></li> }
    if game.board.tray().is_empty() {
      <li class="none-left">"Every die is in, but the block isn't right yet."</li>
    }
  </ul>
}

// Each column of numbers is a pair of opposite faces. They stay put as the die rolls.
view TrayDie(die: Int) {
  live picture = DiePicture {
    die: game.board.puzzle.dice[die],
    rotation: Rotation.of(game.board.poses[die]),
  }

  <button
    class="plain"
    aria-label={words.die_name(die)}
    aria-description={words.faces_of(game.board, die)}
    aria-pressed={game.play.focus == :hand(die)}
    on.click={game.choose_die(die)}
  >
    <DieCanvas
      picture={@picture}
      angle={angle_facing(viewpoint.front, Angle {})}
      width={72.0}
      aria-hidden="true"
    />
    <span class="numbers">
      for at, count in @picture.die.faces key at {
        <span style.color={pips.color(count)}>{count}</span>
      }
    </span>
  </button>
}
