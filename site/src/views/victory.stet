// Takes the place of the tray once the block is built.
import icons { Icon }
import ../game/game
import ../game/navigation
import ../saving/medal { medal_for }
import ./level_picker { MedalMark }

pub view Victory(on.choose_level) {
  live hints = game.play.hints_used

  <div class="victory">
    <div class="star"><MedalMark medal={medal_for(game.play)}/></div>
    <hgroup>
      <h2>"{game.level.title} built"</h2>
      <p>
        if @hints == 0 { "Without a hint." } else { "With {@hints.with_noun("hint", "hints")}." }
      </p>
    </hgroup>
    <div class="choices">
      <button on.click={navigation.go_to_next_deal()}>"Again with new dice"</button>
      if game.level.next() is some(next) {
        <button class="primary" autofocus on.click={navigation.go_to_level(next)}>
          "Next: {next.title}"
          <Icon name={icons.arrow_right}/>
        </button>
      } else {
        <button class="primary" autofocus on.click={on.choose_level()}>"Choose a block"</button>
      }
    </div>
  </div>
}
