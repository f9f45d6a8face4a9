// What the browser keeps between visits.
import json { Json }
import ../puzzles/dealer
import ../puzzles/levels { Level }
import ../rules/judge
import ../rules/orientation { Orientation }
import ./play { Play }

pub data Progress { level: Level = :corner, levels: Map<Level, Record> = Map() }
pub Progress is Json

// A level's latest game, and the best that the player has ever done there.
pub data Record { game: SavedGame = SavedGame {}, medal: Medal = :unearned }

pub data SavedGame { deal: u32 = 1, dice: List<SavedDie> = [], hints_used: u32 = 0 }

pub data SavedDie { slot: Int?, pose: Orientation }

// They're in order of merit.
pub table Medal | label: Str {
  unearned      | "Not built yet"
  silver        | "Built with hints"
  gold          | "Built without a hint"
}

pub fn medal_for(play: Play) -> Medal {
  if not judge.is_solved(play.board) { return :unearned }
  if play.hints_used == 0 { :gold } else { :silver }
}

pub fn Progress.record(self, level: Level) -> Record { @levels.get(level) else Record {} }

pub fn Progress.keep(edit self, level: Level, game: SavedGame, medal: Medal) {
  // No medal is ever lost, and no other level is touched.
  claim Int(@record(level).medal) == max(Int(medal), Int(old @record(level).medal))
  claim every other: Level { other == level or @record(other) == old @record(other) }

  earlier = @record(level).medal
  @levels[level] = Record { game, medal: if Int(medal) > Int(earlier) { medal } else { earlier } }
  @level = level
}

pub fn SavedGame.of(play: Play, deal: u32) -> SavedGame {
  board = play.board
  SavedGame {
    deal,
    dice: List.filled_by(board.size(), die => SavedDie {
      slot: board.slot_of(die),
      pose: board.poses[die],
    }),
    hints_used: u32.of(play.hints_used) else u32.max_value(),
  }
}

// The saved dice are set by ordinary moves, so a damaged save can't make an impossible board.
pub fn SavedGame.resume(self, level: Level) -> Play {
  dealt = dealer.deal(level, @deal)
  var board = copy dealt.start
  for die, saved in @dice {
    board.orient(die, saved.pose)
    if saved.slot is some(slot) { board.place(die, slot) }
  }

  Play.resumed(dealt, board, @hints_used)
}
