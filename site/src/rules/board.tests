import ./samples { empty_step, step_with }

test "a die that's moved leaves its slot, and sends the die that it lands on to the tray" {
  var board = step_with([0, 1])
  expect board.tray() == [2] and board.empty_slots() == [2]
  expect board.place(0, 1)
  expect board.occupants == [none, 0, none]
  expect board.tray() == [1, 2] and board.empty_slots() == [0, 2]
}

test "a slot shows the faces of its die as that lies" {
  var board = empty_step()
  expect board.slot_shows(1, :top) is none
  board.place(2, 1)
  board.orient(2, upright.rolled(:west))
  expect Side.all.filter_map(side => board.slot_shows(1, side)) == [2, 6, 3, 7, 1, 2]
}

test "a given die can't be moved, turned, lifted or replaced" {
  var board = step_with([0])
  board.fix(0)
  before = copy board
  expect not board.place(0, 1) and not board.place(1, 0)
  board.orient(0, upright.rolled(:top))
  board.lift(0)
  expect board == before
}
