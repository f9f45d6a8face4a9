import icons { Icon }
import widgets/dialog
import widgets/toasts
import widgets/tooltips
import ./game/game
import ./game/keys
import ./game/play { Play }
import ./views/deal_picker { DealPicker }
import ./views/guess_buttons { GuessButtons }
import ./views/hand { Hand }
import ./views/level_picker { LevelPicker }
import ./views/net { Net }
import ./views/plan { Plan }
import ./views/stage { Stage }
import ./views/status { Status }
import ./views/toolbar { Toolbar }
import ./views/tray { Tray }
import ./views/victory { Victory }
import ./views/view_buttons { ViewButtons }
import ./views/walls { Walls }

// No handler gives up a deal unless it has nothing to lose, or the player has agreed.
claim before game.open_deal(_) {
  Play.has_work_to_lose returned false or dialog.confirm returned true
}

view Page() {
  var is_choosing_level = false
  var is_choosing_deal = false

  <div class="page dark" on.keydown={keys.press(event)}>
    <header>
      <h1>"The Block of Dice"</h1>
      <button class="level" data-tip="Choose a block" on.click={@is_choosing_level = true}>
        "{game.level.number()}. {game.level.title}"
        <Icon name={icons.chevron_down}/>
      </button>
      <button
        class="deal"
        data-tip="Go to a deal by its number"
        on.click={@is_choosing_deal = true}
      >
        "Deal {game.deal_number}"
      </button>
      <Toolbar/>
    </header>
    <main>
      <div class="totals"><Walls/></div>
      <div class="scene">
        <div class="stage"><Stage/></div>
        <div class="map"><Plan/></div>
        <div class="view-buttons"><ViewButtons/></div>
        <div class="advice"><Status/></div>
      </div>
      <div class="shelf">
        <div class="rail">
          if not game.is_solved {
            <p class="legend">"Each column of numbers is two opposite faces."</p>
          }
          <GuessButtons/>
        </div>
        if game.is_solved {
          <Victory on.choose_level={@is_choosing_level = true}/>
        } else {
          <Tray/>
        }
      </div>
      <aside aria-label="The chosen die and slot">
        <ol class="rules">
          <li>"Faces that touch show the same number."</li>
          <li>"Each outer wall adds up to its total."</li>
        </ol>
        <Hand/>
        <Net/>
      </aside>
    </main>
    if @is_choosing_level { <LevelPicker on.close={@is_choosing_level = false}/> }
    if @is_choosing_deal { <DealPicker on.close={@is_choosing_deal = false}/> }
    <dialog.ConfirmDialog/>
    <toasts.ToastList/>
    <tooltips.Tooltips/>
  </div>
}
