// The whole save, and how a game is added to it.
import json { Json }
import ../puzzles/levels { Level }
import ./medal { Medal }
import ./record { Record }
import ./saved_game { SavedGame }

// The level that was played last, and a record for each that has been saved.
pub type Progress {
  pub readonly level: Level = :corner,
  pub readonly levels: Map<Level, Record> = Map(),
}
  // No hint is ever forgotten.
  claim every method {
    every level: Level {
      every deal: u32 {
        @record(level).hints_on(deal) >= (old self).record(level).hints_on(deal)
      }
    }
  }

pub Progress is Json

pub fn Progress.new() -> Progress { Progress {} }

pub fn Progress.of(level: Level, take levels: Map<Level, Record>) -> Progress {
  Progress { level, levels }
}

pub fn Progress.record(self, level: Level) -> Record { @levels.get(level) else Record() }

pub fn Progress.add_game(edit self, level: Level, game: SavedGame, medal: Medal) {
  // No medal is ever lost, and no other level is touched.
  claim Int(@record(level).medal) == max(Int(medal), Int(old @record(level).medal))
  claim every other: Level { other == level or @record(other) == old @record(other) }
  claim holds_game(game, old @record(level), @record(level)) and @level == level

  var record = @record(level)
  record.replace_game(game)
  record.raise_medal(medal)
  @levels[level] = record
  @level = level
}

// The record has this game, with any more hints that its deal had had, and they count against no
// other deal.
spec fn holds_game(game: SavedGame, before: Record, after: Record) -> Bool {
  after.game == SavedGame { ..game, hints_used: max(game.hints_used, before.hints_on(game.deal)) }
    and every deal: u32 {
      deal == game.deal or after.hints_on(deal) == before.hints_on(deal)
    }
}

// `known` is the level's game as this tab last heard of it. If another tab has played on since
// then, its game stands, or its moves would be lost. This tab's game and star are dropped.
pub fn Progress.add_game_unless_overtaken(
  edit self,
  level: Level,
  known: SavedGame,
  game: SavedGame,
  medal: Medal,
) {
  spec is_overtaken = (old @levels).get(level) is some(record) and record.game != known
  claim if is_overtaken {
    @record(level) == old @record(level)
  } else {
    holds_game(game, old @record(level), @record(level))
      and Int(@record(level).medal) == max(Int(medal), Int(old @record(level).medal))
  }

  claim every other: Level { other == level or @record(other) == old @record(other) }

  if @has_overtaken(level, known) { @level = level } else { @add_game(level, game, medal) }
}

// Whether this save has a game on the level that isn't the one that a tab knew of.
pub fn Progress.has_overtaken(self, level: Level, known: SavedGame) -> Bool {
  @levels.get(level) is some(record) and record.game != known
}
