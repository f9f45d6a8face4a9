import ./camera { Camera }
import ./vector { Point, toward }

test "from anywhere, a roll moves the faces the way that its name says" (yaw: i16) {
  angle = Angle { yaw: F64(yaw) / 100.0 }
  front = front_at(angle)
  camera = Camera(angle, Point {}, 1.0)
  expect camera.nearness(toward(front)) > 0.6
  expect front.turned(Roll.up.axis(front)) == :top
  expect front.turned(Roll.down.axis(front)) == :bottom
  expect camera.shift(toward(front.turned(Roll.right.axis(front)))).x > 0.7
  expect camera.shift(toward(front.turned(Roll.left.axis(front)))).x < -0.7
  expect camera.shift(toward(Side.top.turned(Roll.twist_right.axis(front)))).x > 0.7
  expect camera.shift(toward(Side.top.turned(Roll.twist_left.axis(front)))).x < -0.7
}

test "facing a wall shows it, after at most half a turn" (yaw: i16, wall: Side) {
  from = Angle { yaw: F64(yaw) / 100.0 }
  to = angle_facing(wall, from)
  expect Camera(to, Point {}, 1.0).nearness(toward(wall)) > 0.7
  expect (to.yaw - from.yaw).abs() < 3.15
}

test roll_for_swipe {
  29.0, -29.0  => none
  30.0, 20.0   => :right
  -40.0, 35.0  => :left
  10.0, 30.0   => :down
  -35.0, -40.0 => :up
}
