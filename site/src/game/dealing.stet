// Leaving the open deal for another of the same level.
import widgets/dialog
import ../puzzles/deal_numbers { DealNumber }
import ./game
import ./viewpoint

pub fn deal_again() {
  leave_for(deal_numbers.after(game.deal_number), "Deal new dice")
}

pub fn go_to(number: DealNumber) {
  if number != game.deal_number { leave_for(number, "Go to deal {number}") }
}

// `accept` is the label of the question's yes.
action leave_for(number: DealNumber, accept: Text) {
  skip if running

  leaving = copy game.current
  if game.play.has_work_to_lose() {
    detail = "You'll leave deal {leaving.deal}, and its moves will be lost."
    if not await dialog.confirm("Give up these dice?", detail, accept: accept) { return }
  }

  // Another tab may have moved, or changed the deal, while the question was open.
  if game.current == leaving { viewpoint.go_to_deal(number) }
}
