// Where each part of a block is drawn, and which slot a point of the canvas picks.
import ../rules/board { Board }
import ../rules/shape { Shape }
import ../rules/side { Side }
import ./camera { Angle, Camera }
import ./vector { Point, Vector, toward }

// The edge of the small cube that marks an empty slot, and of the unseen one that takes near
// misses.
pub const marker_edge = 0.23
const target_edge = 0.42

// How far the table reaches beyond the block.
const table_margin = 0.42

pub data Layout {
  canvas: Point,  // Its width and height.
  camera: Camera,
  centers: List<Vector>,  // The middle of each slot. The block's own middle is the origin.
  floor: F64,             // The height of the table.
  table_radius: F64,
}

// Fits a block to a canvas, with `spacing` from the middle of one die to the next.
pub fn Layout.new(shape: Shape, angle: Angle, spacing: F64, size: Point) -> Layout {
  places = shape.cells.map(cell => Vector { x: F64(cell.x), y: F64(cell.y), z: F64(cell.z) })
  var far = Vector {}
  for place in places {
    far = Vector { x: max(far.x, place.x), y: max(far.y, place.y), z: max(far.z, place.z) }
  }

  half = far * (spacing / 2.0) + Vector { x: 0.5, y: 0.5, z: 0.5 }
  radius = half.x.hypot(half.z)
  table_radius = radius + table_margin

  // These bounds hold for every yaw, so the block keeps its size as it's spun.
  (rise, tilt) = (half.y * angle.pitch.cos(), angle.pitch.sin().abs())
  (above, below) = (rise + radius * tilt, rise + table_radius * tilt)
  scale = max(min((size.x - 44.0) / (2.0 * table_radius), (size.y - 48.0) / (above + below)), 1.0)
  middle = Point { x: size.x / 2.0, y: (size.y + (above - below) * scale) / 2.0 }
  Layout {
    canvas: size,
    camera: Camera(angle, middle, scale),
    centers: places.map(place => (place - far / 2.0) * spacing),
    floor: -half.y,
    table_radius,
  }
}

// An empty slot is see-through apart from its marker, so what's behind it can be picked too. But
// someone who points through one at a given die, or while placing a die, means the empty slot.
pub fn Layout.slot_at(self, board: Board, point: Point, is_placing: Bool = false) -> Int? {
  if @nearest_hit(board, point, marker_edge) is some(seen) and board.occupants[seen] is none {
    return seen
  }

  outermost = @nearest_hit(board, point, 1.0)
  solid = @nearest_hit(board, point, target_edge) else return outermost
  is_passed_over = board.occupants[solid] is not none and (is_placing or board.is_fixed[solid])
  if is_passed_over { outermost } else { solid }
}

// The sides of a slot that are turned to the viewer, but have another's die in front of their
// middle.
pub fn Layout.hidden_sides(self, board: Board, slot: Int) -> List<Side> {
  Side.all.filter(side => {
    middle = @camera.project(@centers[slot] + toward(side) * 0.5)
    @camera.nearness(toward(side)) > 0.0
      and @nearest_hit(board, middle, 0.0) is some(seen)
      and board.occupants[seen] is not none
      and @camera.nearness(@centers[seen]) > @camera.nearness(@centers[slot])
  })
}

fn Layout.nearest_hit(self, board: Board, point: Point, empty_edge: F64) -> Int? {
  var nearest: Int? = none, best = -F64.infinity()
  for slot, center in @centers {
    edge = if board.occupants[slot] is none { empty_edge } else { 1.0 }
    if @camera.hit(point, center, edge) is some(nearness) and nearness > best {
      nearest = slot
      best = nearness
    }
  }

  nearest
}
