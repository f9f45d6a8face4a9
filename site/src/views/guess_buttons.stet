// The buttons that mark a guess and end one.
import icons { Icon }
import ../game/game

pub view GuessButtons() {
  <div class="guessing" role="group" aria-label="Guesses">
    <button
      data-tip="Mark the way that the chosen slot's die lies"
      data-tip-keys="G"
      disabled={not game.play.can_guess()}
      on.click={game.guess()}
    >
      <Icon name={icons.flag}/>"Guess"
    </button>
    <button
      data-tip="Go back to the latest guess, and cross it out"
      data-tip-keys="B"
      disabled={not game.play.has_guess()}
      on.click={game.back_out()}
    >
      <Icon name={icons.flag_off}/>"Back out"
    </button>
    <button
      data-tip="End the latest guess, and move nothing"
      data-tip-keys="K"
      disabled={not game.play.has_guess()}
      on.click={game.keep()}
    >
      <Icon name={icons.check}/>"Keep"
    </button>
  </div>
}
