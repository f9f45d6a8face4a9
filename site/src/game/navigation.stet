// Where the player changes the level or the deal. The only other way that a deal changes is by
// another tab's choice, in `game.follow_save`.
import widgets/dialog
import ../puzzles/deal_numbers { DealNumber }
import ../puzzles/levels { Level }
import ./game
import ./viewpoint

// Each level keeps its game, so there's nothing to ask.
pub fn go_to_level(level: Level) {
  if level == game.level { return }
  game.open_level(level)
  viewpoint.reset()
}

pub fn go_to_deal(number: DealNumber) {
  if number != game.deal_number { leave_deal_for(number, "Go to deal {number}") }
}

pub fn go_to_next_deal() {
  leave_deal_for(deal_numbers.after(game.deal_number), "Deal new dice")
}

// `accept` is the label of the question's yes.
action leave_deal_for(number: DealNumber, accept: Text) {
  skip if running

  leaving = copy game.current
  if game.play.has_work_to_lose() {
    detail = "You'll leave deal {leaving.deal}, and its moves will be lost."
    if not await dialog.confirm("Give up these dice?", detail, accept: accept) { return }
  }

  // Another tab may have moved, or changed the deal, while the question was open.
  if game.current != leaving { return }
  game.open_deal(number)
  viewpoint.reset()
}
