import icons { Icon }
import widgets/dialog
import widgets/shortcuts
import ../game/keys
import ../puzzles/deal_numbers

pub view Help(on.close) {
  <dialog.Dialog class="help" aria-label="How to play" on.close={on.close()}>
    <header>
      <h2>"How to play"</h2>
      <button class="icon ghost" aria-label="Close" on.click={on.close()}>
        <Icon name={icons.x}/>
      </button>
    </header>
    <p>
      "Each of these dice still has its 21 pips, but they've wandered, so no two dice are alike. "
      "Fill every slot of the block, and keep two rules."
    </p>
    <ol>
      <li><strong>"Faces that touch show the same number."</strong></li>
      <li>
        <strong>"Each wall shows its total. "</strong>
        "A wall is every exposed face that looks one way. So each tread of a stair is in the top "
        "wall, and the bottom wall has the faces on the table and those under an arch."
      </li>
    </ol>
    <h3>"Good to know"</h3>
    <ul>
      <li>
        "Choose a die and a slot, in either order. Roll the die with the arrows, or swipe it."
      </li>
      <li>"The unfolded die shows what each side of its slot needs."</li>
      <li>
        "Under each die in the tray are its numbers. Each column is a pair of opposite faces."
      </li>
      <li>"Drag the block to look round it, and explode it to see the faces inside."</li>
      <li>
        "A slot is marked hopeless when no remaining die fits it in any of its 24 orientations. "
        "A die that you've already set has to change."
      </li>
      <li>"Every puzzle has exactly one solution."</li>
      <li>"A block that's built without a hint earns a gold star, and otherwise a silver one."</li>
    </ul>
    <h3>"When you have to guess"</h3>
    <ul class="guesses">
      <li>
        "A way is one die, in one slot, lying one way round. The map counts the ways that are left "
        "for each empty slot, if there are nine or fewer."
      </li>
      <li>
        <strong>"Guess"</strong>
        " marks the way that the chosen slot's die lies. You can guess again within a guess, and "
        "each has its number on the map and the block."
      </li>
      <li>
        <strong>"Back out"</strong>
        " puts every die back as it was at the latest guess, sends the guessed one to the tray, and "
        "crosses out that way."
      </li>
      <li><strong>"Keep"</strong>" ends the latest guess, and moves and crosses out nothing."</li>
      <li>
        "A cross-out counts only while the other dice that were in the block are just as they were. "
        "A die has a cross in the tray if it fits the chosen slot only in crossed-out ways."
      </li>
      <li>
        "Cross-outs are your own opinion, and may be wrong, so you can still set a die that way. "
        "Guessing isn't a hint, and costs no star."
      </li>
    </ul>
    <h3>"Deals"</h3>
    <ul class="deals">
      <li>
        "Every deal has a number, which is beside the level's name. A level and a number always give "
        "the same puzzle, so you can share one or come back to it."
      </li>
      <li>
        "Press the number to go to any deal from 1 to {deal_numbers.last}. New dice goes on to the "
        "next, and 1 follows {deal_numbers.last}."
      </li>
      <li>
        "Each level keeps one game. When you leave a deal its moves are lost, and it starts afresh "
        "if you come back. Its hints still count."
      </li>
    </ul>
    <div class="wide-only">
      <h3>"Keys"</h3>
      <shortcuts.Sheet class="keys" commands={keys.commands}/>
    </div>
  </dialog.Dialog>
}
