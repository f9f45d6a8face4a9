import ../rules/side { Side }

test "a game comes back as it was saved" {
  var play = SavedGame { deal: 7 }.resume(:slab)
  play.take_hint()
  play.choose_die(play.board.tray()[0])
  play.roll(:east)
  saved = json.decode<Progress>(json.encode(Progress {
    levels: Map.of([Level.slab], level => (level, Record { game: SavedGame.of(play, 7) })),
  }))

  back = saved.record(:slab).game.resume(:slab)
  expect back.board == play.board and back.hints_used == 1
}

test "no save can move a given die" (dice: List<SavedDie>) {
  play = SavedGame { dice }.resume(:step)
  for side in Side.all {
    expect play.board.slot_shows(0, side) == play.deal.start.slot_shows(0, side)
  }
}

test "a save with an impossible orientation isn't read" {
  saved = `{"levels":[["step",{"game":{"dice":[{"pose":{"top":"top","south":"east"}}]}}]]}`
  expect json.try_decode<Progress>(saved) is not none
  expect json.try_decode<Progress>(saved.replace("east", "bottom")) is none
}
