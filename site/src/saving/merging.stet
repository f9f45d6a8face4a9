// Merges what a tab had no room to save with what other tabs have saved meanwhile. There are three
// versions of the save, or of a level's record in it:
// - `base` is the one that both sides began from.
// - `mine` is `base` with this tab's unsaved moves.
// - `latest` is the one that's in the browser now.
import ../puzzles/levels { Level }
import ./progress { Progress }
import ./record { Record }
import ./saved_game { SavedGame }

pub fn merged(base: Progress, mine: Progress, latest: Progress) -> Progress {
  claim every level: Level { is_merged_on(level, result.levels, base, mine, latest) }

  // No hint that's in the browser is forgotten.
  claim every level: Level {
    every deal: u32 {
      result.record(level).hints_on(deal) >= latest.record(level).hints_on(deal)
    }
  }

  var records = copy latest.levels
  for at, level in Level.all {
    invariant every it: Level {
      if Int(it) < at {
        is_merged_on(it, records, base, mine, latest)
      } else {
        records.get(it) == latest.levels.get(it)
      }
    }

    if mine.record(level) == base.record(level) { continue }
    is_overtaken = latest.has_overtaken(level, base.record(level).game)
    records[level] =
      merged_record(base.record(level), mine.record(level), latest.record(level), is_overtaken)
  }

  Progress.of(latest.level, records)
}

fn merged_record(base: Record, mine: Record, latest: Record, is_overtaken: Bool) -> Record {
  claim is_merged(result, base, mine, latest, is_overtaken)

  var record = copy mine
  if is_overtaken { record.replace_game(latest.game) }
  record.raise_medal(latest.medal)
  spec begun = record
  deals = latest.deals()
  for at, deal in deals {
    invariant record.medal == begun.medal
    invariant record.game == SavedGame { ..begun.game, hints_used: record.game.hints_used }
    invariant every it: u32 {
      record.hints_on(it)
        == if deals[..at].has(it) {
          max(begun.hints_on(it), hints_together(base, mine, latest, it))
        } else {
          begun.hints_on(it)
        }
    }

    record.raise_hints(deal, hints_together(base, mine, latest, deal))
  }

  record
}

fn hints_together(base: Record, mine: Record, latest: Record, deal: u32) -> u32 {
  unsaved = max(0, Int(mine.hints_on(deal)) - base.hints_on(deal))
  u32.of(unsaved + latest.hints_on(deal)) else u32.max_value()
}

// A level that this tab hasn't played is left as the browser has it.
spec fn is_merged_on(
  level: Level,
  records: Map<Level, Record>,
  base: Progress,
  mine: Progress,
  latest: Progress,
) -> Bool {
  after = records.get(level) else Record()
  if mine.record(level) == base.record(level) { return after == latest.record(level) }
  is_overtaken = latest.levels.has(level) and latest.record(level).game != base.record(level).game
  is_merged(after, base.record(level), mine.record(level), latest.record(level), is_overtaken)
}

// The better star stays, the hints that each side has had since `base` add up, and the game is this
// tab's unless it has been overtaken.
spec fn is_merged(
  after: Record,
  base: Record,
  mine: Record,
  latest: Record,
  is_overtaken: Bool,
) -> Bool {
  game = if is_overtaken { latest.game } else { mine.game }
  after.game == SavedGame { ..game, hints_used: after.hints_on(game.deal) }
    and Int(after.medal) == max(Int(mine.medal), Int(latest.medal))
    and every deal: u32 {
      (here, there, shared) = (mine.hints_on(deal), latest.hints_on(deal), base.hints_on(deal))
      after.hints_on(deal) >= max(here, there)
        and if shared <= min(here, there) {
          after.hints_on(deal) == min(Int(here) + there - shared, u32.max_value())
        }
    }
}
