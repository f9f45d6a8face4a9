import ../rules/orientation { Orientation }
import ../rules/samples { step_with }

test "everything comes to rest within two seconds, so that the page can stop drawing" (
  pose: Orientation,
  yaw: i8,
  is_open: Bool,
  is_slow_screen: Bool,
) {
  var board = step_with([0, 2])
  var motion = Motion.arriving(board, Angle {})
  motion.cheer = 1.0
  board.orient(2, pose)
  goal = Motion.at_rest(board, Angle { yaw: F64(yaw) / 10.0 }, is_open)
  rate = if is_slow_screen { 20 } else { 144 }
  for _ in 0..2 * rate { motion.advance(goal, 1.0 / F64(rate)) }
  expect motion == goal
}
