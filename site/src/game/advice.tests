import ../rules/samples
import ./play { new_play }

fn texts(play: Play, is_open: Bool = false) -> List<Text> {
  notes(play, fit.hopeless_slots(play.board), is_open).map(note => note.text)
}

test "a disagreement doesn't crowd out the warning about a hopeless slot" {
  var play = new_play()
  play.place(1, 2)
  play.let_go()
  expect texts(play) == [
    "1 pair of faces disagrees. Explode the block to see where.",
    "Layer 1, B1 is hopeless: no remaining die fits in any way.",
  ]
  expect texts(play, is_open: true)[0] == "1 pair of faces disagrees."
}

test "when the faces agree, a wall that's wrong is named" {
  var play = new_play()
  play.place(2, 2)
  play.roll(:top)
  play.place(1, 1)
  expect texts(play) == ["The north wall can't reach 9."]
}

expect wall_trouble(Wall { side: :east, target: 6, total: 8, gaps: 1 })
  == "The east wall is 2 over its total."

test "an empty slot says how many dice fit it" {
  var play = new_play()
  play.choose_slot(1)
  expect texts(play) == ["Just one die fits here, in just one way. Which is it?"]

  board = samples.empty_step()
  ways = fit.fits(board, 2).size
  expect prospects(board, 2).starts_with("3 dice fit here, in {ways} ways.") and ways > 3
}

test "the chosen die isn't blamed for another's disagreement" {
  var play = new_play()
  play.place(1, 1)
  play.roll(:top)
  expect texts(play)[0] == "1 pair of faces disagrees. Roll the die, or try another."
  play.place(2, 2)
  expect texts(play) == ["1 pair of faces disagrees. Explode the block to see where."]
}

test "no mistake, warning or hint crowds out what was crossed out" {
  var play = new_play()
  play.place(1, 2)
  play.guess()
  play.back_out()
  play.choose_die(1)
  expect texts(play) == [
    "1 pair of faces disagrees. Roll the die, or try another.",
    "Layer 1, B1 is hopeless: no remaining die fits in any way.",
    "This way was crossed out.",
  ]

  play.start_over()
  play.place(1, 1)
  play.guess()
  play.back_out()
  expect texts(play) == ["Just one die fits here, in just one way. Every way is crossed out."]
  play.take_hint()
  expect texts(play) == ["That die goes there, just as it lies.", "This way was crossed out."]
}
