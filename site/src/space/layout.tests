import ../puzzles/levels { Level }
import ../rules/samples { step_with }

const canvas = Point { x: 600.0, y: 400.0 }

// From the middle of one die to the middle of the next, once the block is fully exploded.
pub const exploded_spacing = 1.95

test "from the south-east, the east is to the right and the top is up" {
  layout = Layout(step_with([]).puzzle.shape, Angle {}, 1.0, canvas)
  [ground, east, upper] =
    layout.centers.map(center => layout.camera.project(center)) else panic("three")
  expect east.x > ground.x and east.y > ground.y
  expect upper.x.is_near(ground.x, 0.001) and upper.y < ground.y
}

test "a point picks the nearest die, and sees through an empty slot to the one behind" {
  from_east = Angle { yaw: 1.57, pitch: 0.0 }
  layout = Layout(step_with([]).puzzle.shape, from_east, 1.0, canvas)
  middle = layout.camera.project(layout.centers[1])
  edge = middle + Point { x: 0.4 * layout.camera.scale }
  expect layout.slot_at(step_with([0, 1]), edge) == 1
  expect layout.slot_at(step_with([0]), edge) == 0
  expect layout.slot_at(step_with([0]), edge, is_placing: true) == 1
  expect layout.slot_at(step_with([0]), middle) == 1
  expect layout.slot_at(step_with([]), edge) == 1
  expect layout.slot_at(step_with([0, 1, 2]), Point { x: 1.0, y: 1.0 }) is none
}

test "every block fits its canvas from any angle" (
  level: Level,
  yaw: u8,
  pitch: i8,
  is_open: Bool,
) {
  angle = Angle { yaw: F64(yaw) / 10.0, pitch: F64(pitch) / 100.0 }
  layout = Layout(Shape(level.plan), angle, if is_open { 2.0 } else { 1.0 }, canvas)
  for center in layout.centers {
    for corner in 0..8 {
      offset = Vector { x: F64(corner % 2), y: F64(corner / 2 % 2), z: F64(corner / 4) }
      point = layout.camera.project(center + offset - Vector { x: 0.5, y: 0.5, z: 0.5 })
      expect 0.0 < point.x < canvas.x and 0.0 < point.y < canvas.y
    }
  }
}

test "a side is hidden by a die in front of it, and not by an empty slot or a die behind" {
  layout = Layout(Shape("## #."), Angle {}, 1.0, Point { x: 600.0, y: 400.0 })
  expect layout.hidden_sides(samples.step_with([0, 1, 2]), 0) == [:top, :east]
  expect layout.hidden_sides(samples.step_with([1]), 0) == [:east]
  expect layout.hidden_sides(samples.step_with([0, 2]), 1).is_empty()
}
