import ../rules/orientation { Orientation }
import ../rules/trail { Trail }

test "a save from the first version is still read" {
  dice = [
    `{"slot":0,"pose":{"top":"west","south":"top"}}`,
    `{"slot":1,"pose":{"top":"south","south":"top"}}`,
    `{"pose":{"top":"north","south":"top"}}`,
    `{"pose":{"top":"top","south":"south"}}`,
  ]
  game = `{"deal":7,"dice":[` + dice.join(",") + `],"hints_used":1}`
  text = `{"level":"slab","levels":[["slab",{"game":` + game + `,"medal":"silver"}]]}`
  expect read_save(text) == json.decode<Progress>(text)
  record = json.decode<Progress>(text).record(:slab)
  play = record.game.resume(:slab)
  expect record.medal == :silver and play.hints_used == 1
  expect play.board.occupants == [0, 1, none, none] and play.trail == Trail {}
  expect play.board.poses[2] == Orientation { top: :north, south: :top }
}

test "a game with an impossible orientation is lost, and its level keeps its star" {
  game = `{"deal":7,"dice":[{"pose":{"top":"top","south":"east"}}]}`
  sound = `{"levels":[["step",{"game":` + game + `,"medal":"gold"}]]}`
  impossible = sound.replace("east", "bottom")
  expect json.try_decode<Progress>(sound) is not none
  expect json.try_decode<Progress>(impossible) is none
  expect (read_save(sound) else Progress()).record(:step).game.deal == 7
  record = (read_save(impossible) else Progress()).record(:step)
  expect record.game == SavedGame {} and record.medal == :gold
}

test "whichever word of a save is spoiled, only the star or the game that it's in is lost" {
  var whole = Progress()
  for (level, medal) in [(Level.step, Medal.gold), (Level.slab, Medal.silver)] {
    var play = SavedGame { deal: 7 }.resume(level)
    play.take_hint()
    play.guess()
    play.back_out()
    play.take_hint()
    play.guess()
    whole.add_game(level, SavedGame.of(play, 7), medal)
  }

  text = json.encode(whole)
  expect read_save(text) == whole

  // Every other piece was in quotes, and a field's name is followed by a colon.
  pieces = text.split('"').list()
  var owner: Level? = none
  for at in 1..pieces.size by 2 {
    if pieces[at + 1].starts_with(":") { continue }
    word = pieces[at]
    owner = Level.from_name(word) else owner
    spoiled = pieces[..at].join(`"`) + `"unknown"` + pieces[at + 1..].join(`"`)
    found = read_save(spoiled) else Progress()
    for level, record in whole.levels {
      if word == level.name { continue }
      is_medal = word == record.medal.name
      if not is_medal { expect found.record(level).medal == record.medal }
      if is_medal or owner != level { expect found.record(level).game == record.game }
    }
  }
}

test "other deals' hints outlast a game that can't be read, and count in the one that replaces it" {
  game = each(`"game":null,`, `"game":{"deal":7,"dice":7},`, "")
  text = `{"levels":[["slab",{` + game + `"other_hints":[[1,2],[3,4]]}]]}`
  record = (read_save(text) else Progress()).record(:slab)
  expect record.game == SavedGame { deal: 1, hints_used: 2 } and record.hints_on(3) == 4
}

// Any JSON, by itself or as a part of an entry that has a level's name.
type Damage =
  | entry(json.Sample)
  | record(Level, json.Sample)
  | every_part(Level, json.Sample)
  | name_alone(Level)
  | too_long(Level, json.Sample)

fn damaged_entry(damage: Damage) -> Text {
  match damage {
    :entry(any) => any.tree().json()
    :record(level, :object(_)) => "[\"{level.name}\",\{}]"  // Its members might have been readable.
    :record(level, any) => "[\"{level.name}\",{any.tree().json()}]"
    :every_part(level, any) => {
      part = "[[{any.tree().json()},0,0]]"
      "[\"{level.name}\",\{\"game\":{part},\"medal\":{part},\"other_hints\":{part}}]"
    }
    :name_alone(level) => "[\"{level.name}\"]"
    :too_long(level, any) => "[\"{level.name}\",\{},{any.tree().json()}]"
  }
}

fn save_of(level: Level, entries: [Text]) -> Text {
  "\{\"level\":\"{level.name}\",\"levels\":[{entries.join(",")}]}"
}

test "whatever stands among a save's entries, the others are read just as they were" (
  whole: Progress,
  damage: Damage,
  at: u8,
) {
  var entries = whole.levels.map((level, record) => json.encode((level, record)))
  entries.insert(at % (entries.size + 1), damaged_entry(damage))
  found = read_save(save_of(whole.level, entries)) else panic("the whole save was lost")
  expect found.level == whole.level
  for level, record in whole.levels {
    back = found.record(level)
    deals = record.deals() + back.deals()
    expect back.game == record.game and back.medal == record.medal
    expect deals.all(deal => back.hints_on(deal) == record.hints_on(deal))
  }
}

test "an entry costs only itself, however deep or odd its JSON is" {
  odd = each("[".repeat(5000) + "]".repeat(5000), `{"medal":1,"medal":2}`, `"\ud800"`, "1e999")
  entry = each(odd, `["step",` + odd + "]", `["corner",{"game":` + odd + "}]")
  found = read_save(save_of(:slab, [`["corner",{"medal":"gold"}]`, entry])) else Progress()
  expect found.level == :slab and found.record(:corner).medal == :gold
}

test "a save with no games is still read" {
  expect read_save(each(`{"level":"slab"}`, `{"level":"slab","levels":[]}`))
    == Progress.of(:slab, Map())
}
