import icons { Icon }
import widgets/dialog
import widgets/shortcuts
import ../game/keys

pub view Help(on.close) {
  <dialog.Dialog class="help" aria-label="How to play" on.close={on.close()}>
    <header>
      <h2>"How to play"</h2>
      <button class="icon ghost" aria-label="Close" on.click={on.close()}>
        <Icon name={icons.x}/>
      </button>
    </header>
    <p>
      "Each of these dice still has its 21 pips, but they've wandered, so no two dice are alike. "
      "Fill every slot of the block, and keep two rules."
    </p>
    <ol>
      <li><strong>"Faces that touch show the same number."</strong></li>
      <li>
        <strong>"Each wall shows its total. "</strong>
        "A wall is every exposed face that looks one way. So each tread of a stair is in the top "
        "wall, and the bottom wall has the faces on the table and those under an arch."
      </li>
    </ol>
    <h3>"Good to know"</h3>
    <ul>
      <li>
        "Choose a die and a slot, in either order. Roll the die with the arrows, or swipe it."
      </li>
      <li>"The unfolded die shows what each side of its slot needs."</li>
      <li>
        "Under each die in the tray are its numbers. Each column is a pair of opposite faces."
      </li>
      <li>"Drag the block to look round it, and explode it to see the faces inside."</li>
      <li>
        "A slot is marked hopeless when no remaining die fits it in any of its 24 orientations. "
        "A die that you've already set has to change."
      </li>
      <li>"Every puzzle has exactly one solution."</li>
      <li>"A block that's built without a hint earns a gold star, and otherwise a silver one."</li>
    </ul>
    <div class="wide-only">
      <h3>"Keys"</h3>
      <shortcuts.Sheet class="keys" commands={keys.commands}/>
    </div>
  </dialog.Dialog>
}
