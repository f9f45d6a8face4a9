// One game, as it's saved. Its puzzle isn't, since the level and the deal's number give that.
import json { Json }
import ../game/play { Play }
import ../puzzles/dealer
import ../puzzles/levels { Level }
import ../rules/placing { Placing, placings_of }
import ../rules/trail { Trail }

pub data SavedGame {
  deal: u32 = 1,
  dice: List<Placing> = [],
  trail: Trail = Trail {},
  hints_used: u32 = 0,
}

pub SavedGame is Json

pub fn SavedGame.of(play: Play, deal: u32) -> SavedGame {
  SavedGame {
    deal,
    dice: placings_of(play.board),
    trail: play.trail,
    hints_used: u32.of(play.hints_used) else u32.max_value(),
  }
}

pub fn SavedGame.resume(self, level: Level) -> Play {
  Play.resumed(dealer.deal(level, @deal), @dice, @trail, @hints_used)
}
