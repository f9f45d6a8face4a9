// The box in which a deal's number is typed.
import widgets/dialog
import ../game/game
import ../game/navigation
import ../puzzles/deal_numbers

pub view DealPicker(on.close) {
  var typed = ""
  var is_refused = false

  fn go() {
    number = deal_numbers.read(@typed) else {
      @is_refused = true
      return Window.focus("deal-number")
    }

    on.close()
    navigation.go_to_deal(number)
  }

  <dialog.Dialog class="deal-picker" aria-label="Go to a deal" on.close={on.close()}>
    <h2>"Go to a deal"</h2>
    <p>"This is {game.level.title}, deal {game.deal_number}."</p>
    <form on.submit={go()}>
      // A field for numbers would take 1e3, and would refuse other text in the browser's own words.
      <label>
        "Deal number"
        <input
          id="deal-number"
          inputmode="numeric"
          enterkeyhint="go"
          autocomplete="off"
          autofocus
          aria-invalid={@is_refused}
          aria-describedby="deal-refusal"
          value={edit @typed}
          on.input={@is_refused = false}
        />
      </label>
      <div id="deal-refusal">
        if @is_refused {
          <span role="alert">"Enter a whole number from 1 to {deal_numbers.last}."</span>
        }
      </div>
      <footer>
        <button type="button" on.click={on.close()}>"Cancel"</button>
        <button class="primary">"Go"</button>
      </footer>
    </form>
  </dialog.Dialog>
}
