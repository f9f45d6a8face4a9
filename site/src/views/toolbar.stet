import icons { Icon }
import ../game/game
import ../game/navigation
import ../game/sound
import ../game/viewpoint
import ./help { Help }

pub view Toolbar() {
  var shows_help = false

  <div class="tools">
    <Tool label="Undo" disabled={not game.play.history.can_undo()} on.click={game.undo()}>
      <Icon name={icons.undo_2}/>
    </Tool>
    <Tool label="Redo" disabled={not game.play.history.can_redo()} on.click={game.redo()}>
      <Icon name={icons.redo_2}/>
    </Tool>
    <Tool label="Start over" disabled={game.play.is_as_dealt()} on.click={game.start_over()}>
      <Icon name={icons.eraser}/>
    </Tool>
    <Tool label="New dice" on.click={navigation.go_to_next_deal()}><Icon name={icons.dices}/></Tool>
    <Tool label="Hint" disabled={game.is_solved} on.click={game.take_hint()}>
      <Icon name={icons.lightbulb}/>
    </Tool>
    <Tool label="Sound" aria-pressed={not sound.is_muted} on.click={sound.toggle()}>
      <Icon name={if sound.is_muted { icons.volume_x } else { icons.volume_2 }}/>
    </Tool>
    <Tool label="Help" on.click={@shows_help = true}>
      <Icon name={icons.circle_question_mark}/>
    </Tool>
  </div>
  if @shows_help { <Help on.close={@shows_help = false}/> }
}

view Tool(label: Str, children: view(), ...button) {
  <button class="ghost tool" aria-label={label} ...>
    children()
    <span class="tool-name">{label}</span>
  </button>
}
