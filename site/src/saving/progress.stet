// What the browser keeps between visits.
import json { Json }
import ../puzzles/levels { Level }
import ./medal { Medal }
import ./record { Record }
import ./saved_game { SavedGame }

pub type Progress {
  pub readonly level: Level = :corner,
  pub readonly levels: Map<Level, Record> = Map(),
}
  // No hint is ever forgotten.
  claim every method {
    every level: Level {
      every deal: u32 {
        @record(level).hints_on(deal) >= (old self).record(level).hints_on(deal)
      }
    }
  }

pub Progress is Json

pub fn Progress.new() -> Progress { Progress {} }

pub fn Progress.of(level: Level, take levels: Map<Level, Record>) -> Progress {
  Progress { level, levels }
}

pub fn Progress.record(self, level: Level) -> Record { @levels.get(level) else Record() }

pub fn Progress.add_game(edit self, level: Level, game: SavedGame, medal: Medal) {
  // No medal is ever lost, and no other level is touched.
  claim Int(@record(level).medal) == max(Int(medal), Int(old @record(level).medal))
  claim every other: Level { other == level or @record(other) == old @record(other) }
  claim holds_game(game, old @record(level), @record(level)) and @level == level

  var record = @record(level)
  record.replace_game(game)
  record.raise_medal(medal)
  @levels[level] = record
  @level = level
}

// The record has this game, with any more hints that its deal had had, and they count against no
// other deal.
spec fn holds_game(game: SavedGame, before: Record, after: Record) -> Bool {
  after.game == SavedGame { ..game, hints_used: max(game.hints_used, before.hints_on(game.deal)) }
    and every deal: u32 {
      deal == game.deal or after.hints_on(deal) == before.hints_on(deal)
    }
}

// `known` is the level's game as this tab last heard of it. If another tab has played on since
// then, its game stands, or its moves would be lost and its hints forgiven.
pub fn Progress.add_game_unless_overtaken(
  edit self,
  level: Level,
  known: SavedGame,
  game: SavedGame,
  medal: Medal,
) {
  spec is_overtaken = (old @levels).get(level) is some(record) and record.game != known
  claim if is_overtaken {
    @record(level) == old @record(level)
  } else {
    holds_game(game, old @record(level), @record(level))
      and Int(@record(level).medal) == max(Int(medal), Int(old @record(level).medal))
  }

  claim every other: Level { other == level or @record(other) == old @record(other) }

  if @levels.get(level) is some(latest) and latest.game != known {
    @level = level
  } else {
    @add_game(level, game, medal)
  }
}

// Adds to this save what a tab has done since it read `before`, but had no room to save.
pub fn Progress.add_unsaved(edit self, before: Progress, unsaved: Progress) {
  spec stored = old self
  claim every level: Level { has_added(self, stored, before, unsaved, level) }

  for at, level in Level.all {
    invariant every it: Level {
      if Int(it) < at {
        has_added(self, stored, before, unsaved, it)
      } else {
        @levels.get(it) == stored.levels.get(it)
      }
    }

    (earlier, mine) = (before.record(level), unsaved.record(level))
    if mine != earlier { @levels[level] = merged(earlier, mine, @levels.get(level)) }
  }
}

spec fn has_added(
  after: Progress,
  stored: Progress,
  before: Progress,
  unsaved: Progress,
  level: Level,
) -> Bool {
  (earlier, mine) = (before.record(level), unsaved.record(level))
  if mine == earlier { return after.record(level) == stored.record(level) }
  is_merged(after.record(level), earlier, mine, stored.levels.get(level))
}

// `mine` and `latest` both began as `earlier`. The better star stays, the hints that each has had
// since add up, and the game is this tab's unless another has played.
spec fn is_merged(after: Record, earlier: Record, mine: Record, latest: Record?) -> Bool {
  theirs = latest else Record()
  game = if latest is none or theirs.game == earlier.game { mine.game } else { theirs.game }
  after.game == SavedGame { ..game, hints_used: after.hints_on(game.deal) }
    and Int(after.medal) == max(Int(mine.medal), Int(theirs.medal))
    and every deal: u32 {
      (here, there, shared) = (mine.hints_on(deal), theirs.hints_on(deal), earlier.hints_on(deal))
      after.hints_on(deal) >= max(here, there)
        and if shared <= min(here, there) {
          after.hints_on(deal) == min(Int(here) + there - shared, u32.max_value())
        }
    }
}

fn merged(earlier: Record, mine: Record, latest: Record?) -> Record {
  claim is_merged(result, earlier, mine, latest)

  theirs = latest else Record()
  var record = copy mine
  if latest is not none and theirs.game != earlier.game { record.replace_game(theirs.game) }
  record.raise_medal(theirs.medal)
  spec begun = record
  deals = theirs.deals()
  for at, deal in deals {
    invariant record.medal == begun.medal
    invariant record.game == SavedGame { ..begun.game, hints_used: record.game.hints_used }
    invariant every it: u32 {
      record.hints_on(it)
        == if deals[..at].has(it) {
          max(begun.hints_on(it), hints_together(earlier, mine, theirs, it))
        } else {
          begun.hints_on(it)
        }
    }

    record.raise_hints(deal, hints_together(earlier, mine, theirs, deal))
  }

  record
}

fn hints_together(earlier: Record, mine: Record, theirs: Record, deal: u32) -> u32 {
  unsaved = max(0, Int(mine.hints_on(deal)) - earlier.hints_on(deal))
  u32.of(unsaved + theirs.hints_on(deal)) else u32.max_value()
}
