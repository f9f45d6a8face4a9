import ./orientation { upright }
import ./samples { empty_step, step_with }

test "a slot needs its neighbors' numbers, and what its walls still lack" {
  expect Side.all.map(side => need(step_with([0]), 1, side)) == [
    :between(least: -4, most: 5),
    :between(least: 4, most: 4),
    :between(least: -2, most: 7),
    :between(least: -6, most: 3),
    :between(least: -3, most: 6),
    :exactly(8),
  ]
  expect need(empty_step(), 1, :west) == :anything
}

test "a slot's own die makes no difference to what it needs" (side: Side) {
  expect need(step_with([0, 1]), 1, side) == need(step_with([0]), 1, side)
}

test "a slot that just one orientation of one die suits isn't hopeless" {
  var board = step_with([0, 1])
  board.orient(2, each(orientations))
  expect fits(board, 2) == [Fit { die: 2, pose: upright }]
  expect hopeless_slots(board).is_empty()
}

test "a slot is hopeless when the only die that suits it has been used" {
  var board = step_with([0])
  expect hopeless_slots(board).is_empty()
  board.place(1, 2)
  expect hopeless_slots(board) == [1]
}

test "a slot that only a die's mirror image would suit is hopeless" {
  var board = step_with([0, 1])
  var dice = copy board.puzzle.dice
  dice[2].faces.swap(Int(Side.east), Int(Side.west))
  board = Board(samples.step_of(dice))
  for slot in 0..2 { board.place(slot, slot) }
  expect hopeless_slots(board) == [2]
}

// Sets the die in the slot, and asks the judge whether anything is wrong there.
fn passes_when_placed(take board: Board, slot: Int, fit: Fit) -> Bool {
  board.place(fit.die, slot)
  board.orient(fit.die, fit.pose)
  own_walls = judge.walls(board).filter(wall => board.puzzle.shape.is_exposed(slot, wall.side))
  own_walls.all(wall => wall.standing() is :unfinished | :met)
    and judge.disagreements(board).all(seam => seam.slot != slot and seam.other != slot)
}

type StepIndex = Int where 0 <= it < 3

test "the dice that fit are those that the judge has no complaint about" (
  moves: List<(StepIndex, StepIndex, Orientation?)>,
) {
  var board = empty_step()
  for (die, slot, pose) in moves {
    board.place(die, slot)
    board.orient(die, pose else upright)
  }

  tries = board.tray().flat_map(die => orientations.map(pose => Fit { die, pose }))
  for slot in board.empty_slots() {
    expect fits(board, slot) == tries.filter(fit => passes_when_placed(board, slot, fit))
  }
}
