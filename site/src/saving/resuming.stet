// What's proved about a game that's resumed from the save.
import ../game/play { Play }
import ../puzzles/dealer
import ../puzzles/levels { Level }
import ../rules/trail { Trail }
import ./medal { medal_for }
import ./record { Record }
import ./saved_game { SavedGame }

// A game that's saved and resumed has the same deal, with every die as it was, its trail and its
// hints.
pub proof fn comes_back(play: Play, level: Level, number: u32) {
  require identical(play.deal, dealer.deal(level, number))
  claim if SavedGame.of(play, number).resume(level) returns back {
    back.deal == play.deal
      and back.board == play.board
      and back.trail == play.trail
      and back.hints_used == min(play.hints_used, u32.max_value())
  }
}

// A deal that's gone to is the dealer's for that level and number, with nothing left of any game
// but its hints.
pub proof fn starts_afresh(record: Record, level: Level, number: u32) {
  claim if record.fresh_game(number).resume(level) returns fresh {
    fresh.deal == dealer.deal(level, number)
      and fresh.board == fresh.deal.start
      and fresh.trail == Trail {}
      and fresh.hints_used == record.hints_on(number)
      and not fresh.history.can_undo()
      and not fresh.history.can_redo()
  }
}

// A deal that has had a hint never earns gold, whether it's gone to or resumed. No move lowers a
// game's count of hints, so `later` stands for whatever is played from there.
pub proof fn is_never_gold(record: Record, level: Level, number: u32, later: Play) {
  require record.hints_on(number) > 0
  claim every game in [record.fresh_game(number), record.game] {
    if game.deal == number and game.resume(level) returns start {
      later.hints_used < start.hints_used or medal_for(later) != :gold
    }
  }
}
