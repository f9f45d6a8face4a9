import ../game/advice
import ../rules/orientation { upright }
import ../rules/side { Side }
import ../rules/trail { Guess, Way }

test "no save can move a given die" (dice: List<Placing>) {
  play = SavedGame { dice }.resume(:step)
  for side in Side.all {
    expect play.board.slot_shows(0, side) == play.deal.start.slot_shows(0, side)
  }
}

test "whatever trail a save has, each of its guesses can be backed out of" (trail: Trail) {
  var play = SavedGame { trail }.resume(:slab)
  while play.has_guess() {
    play.back_out()
    expect play.chosen_slot() is some(slot) and play.board.empty_slots().has(slot)
    expect not advice.notes(play, [], false).is_empty()
  }
}

test "a saved guess is dropped if its slot is a given die's, or isn't in the block" {
  guesses = [-1, 0, 1, 3].map(slot => Guess { way: Way { die: 1, slot, pose: upright }, dice: [] })
  play = SavedGame { trail: Trail { guesses } }.resume(:step)
  expect play.trail.guesses.map(it => it.way.slot) == [1]
}
