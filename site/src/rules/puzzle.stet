import ./die { Die }
import ./shape { Shape }
import ./side { Side }

// What the player is given: a shape, a die for each of its slots, and a total for each wall.
pub type Puzzle { pub readonly shape: Shape, pub readonly dice: List<Die>, targets: [Size; 6] }
  claim @dice.size == @shape.size()
  // No two dice are numbered alike.
  claim every a in 0..@dice.size {
    every b in 0..a { not @dice[a].is_like(@dice[b]) }
  }

// The targets are in the order of `Side.all`.
pub fn Puzzle.of(shape: Shape, dice: [Die], targets: [Size; 6]) -> Puzzle? {
  if dice.size != shape.size() { return none }
  for at, die in dice {
    if dice[..at].any(other => die.is_like(other)) { return none }
  }

  Puzzle { shape, dice, targets }
}

pub fn Puzzle.target(self, wall: Side) -> Size { @targets[Int(wall)] }

test "a puzzle needs one die for each slot, and no two alike" {
  (one, twin, other) = (
    Die { faces: [1, 2, 3, 4, 5, 6] },
    Die { faces: [2, 1, 3, 4, 5, 6] },
    Die { faces: [0, 2, 3, 4, 5, 7] },
  )
  expect Puzzle.of(Shape("##"), [one, other], [0; 6]) is not none
  expect Puzzle.of(Shape("##"), [one, twin], [0; 6]) is none
  expect Puzzle.of(Shape("##"), [one], [0; 6]) is none
}
