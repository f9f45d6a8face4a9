// Reads as much of a save's text as can be read.
import json { Json, RawJson }
import ../puzzles/levels { Level }
import ./medal { Medal }
import ./progress { Progress }
import ./record { Record }
import ./saved_game { SavedGame }

// Gives none if not even the list of levels can be read.
pub fn read_save(text: Str) -> Progress? {
  // The decoder takes a null for no levels, so it's only trusted if it finds some.
  if json.try_decode<Progress>(text) is some(whole) and not whole.levels.is_empty() { return whole }
  salvage(text)
}

// A save may be damaged, or from a version with other levels. Each part of it stands by itself, and
// only adds to what has been found, since a damaged entry may have another level's name.
fn salvage(text: Str) -> Progress? {
  raw = try json.try_decode<RawProgress>(text)
  entries = if raw.levels is none { [] } else { try read_part<List<RawJson>>(raw.levels) }
  var found = Map<Level, Record>()
  for entry in entries {
    (level, parts) = read_part<(Level, RawRecord)>(entry) else continue
    edit record = found.get_or_insert(level, Record())
    if read_part<SavedGame>(parts.game) is some(game) { record.replace_game(game) }
    if read_part<Medal>(parts.medal) is some(medal) { record.raise_medal(medal) }
    for pair in (read_part<List<RawJson>>(parts.other_hints) else []) {
      if read_part<(u32, u32)>(pair) is some((deal, count)) { record.raise_hints(deal, count) }
    }
  }

  Progress.of(read_part<Level>(raw.level) else :corner, found)
}

data RawProgress { level: RawJson?, levels: RawJson? }
RawProgress is Json

data RawRecord { game: RawJson?, medal: RawJson?, other_hints: RawJson? }
RawRecord is Json

fn read_part<T: Json + Owned>(part: RawJson?) -> T? { json.try_decode<T>(json.encode(try part)) }
