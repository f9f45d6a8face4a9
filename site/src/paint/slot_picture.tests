import ../puzzles/dealer
import ../puzzles/levels { Level }
import ../space/camera { Angle }
import ../space/layout { Layout, exploded_spacing }

// Whether one of a cube's faces is painted over a point.
fn covers(camera: Camera, center: Vector, edge: F64, point: Point) -> Bool {
  front_sides(camera).any(side => {
    face = face_of(center, edge, side)
    (across, down) = (camera.shift(face.across), camera.shift(face.down))
    offset = point - camera.project(face.middle)
    2.0 * max(area(offset, across), area(offset, down)) < area(across, down)
  })
}

fn area(one: Point, other: Point) -> F64 { (one.x * other.y - one.y * other.x).abs() }

test "from any angle, a click on the part of a marker that can be seen chooses its slot" (
  level: Level,
  yaw: u8,
  pitch: i8,
  is_open: Bool,
  is_placing: Bool,
) {
  board = dealer.deal(level, 1).start
  angle = Angle { yaw: 0.58 + F64(yaw) / 10.0, pitch: 0.5 + F64(pitch) / 180.0 }
  size = Point { x: 600.0, y: 400.0 }
  layout = Layout(board.puzzle.shape, angle, if is_open { exploded_spacing } else { 1.0 }, size)
  Layout { camera, centers, .. } = layout
  back_to_front = board.puzzle.shape.slots().sorted_by(slot => camera.nearness(centers[slot]))
  for slot in board.empty_slots() {
    for at in 0..9 {
      nudge = Point { x: F64(at % 3 - 1), y: F64(at / 3 - 1) } * (0.08 * camera.scale)
      point = camera.project(centers[slot]) + nudge
      seen = back_to_front.last_where(it => {
        covers(
          camera,
          centers[it],
          if board.occupants[it] is none { marker_edge } else { 1.0 },
          point,
        )
      })

      if seen == slot {
        expect layout.slot_at(board, point, is_placing: is_placing) == slot
      }
    }
  }
}
