import icons { Icon }
import ../game/advice
import ../game/game
import ../game/viewpoint

pub view Status() {
  <div class="notes" role="status">
    for note in advice.notes(game.play, game.hopeless_slots, viewpoint.is_open) key note.tone {
      <p class="note-{note.tone.name}">
        match note.tone {
          :guide => {}
          :hint => <Icon name={icons.lightbulb}/>
          :mistake => <Icon name={icons.circle_x}/>
          :hopeless => <Icon name={icons.triangle_alert}/>
          :crossed => <Icon name={icons.flag_off}/>
          :solved => <Icon name={icons.circle_check}/>
        }
        {note.text}
      </p>
    }
  </div>
}
