// Looks at the block from far away, so that parallel edges stay parallel.
import ./vector { Point, Vector }

// Where the viewer is, in radians. A yaw of 0 is due south, and the yaw grows toward the east.
pub data Angle { yaw: F64 = 0.58, pitch: F64 = 0.5 }

pub type Camera {
  right: Vector,
  up: Vector,
  pub readonly to_viewer: Vector,
  middle: Point,            // Where the origin is drawn.
  pub readonly scale: F64,  // The pixels along a die's edge.
}

pub fn Camera.new(angle: Angle, middle: Point, scale: F64) -> Camera {
  Angle { yaw, pitch } = angle
  right = Vector { x: yaw.cos(), z: -yaw.sin() }
  to_viewer = Vector { x: yaw.sin() * pitch.cos(), y: pitch.sin(), z: yaw.cos() * pitch.cos() }
  Camera { right, up: to_viewer.cross(right), to_viewer, middle, scale }
}

// How far a step in space moves a point on the canvas.
pub fn Camera.shift(self, step: Vector) -> Point {
  Point { x: step.dot(@right), y: -step.dot(@up) } * @scale
}

pub fn Camera.project(self, place: Vector) -> Point { @middle + @shift(place) }

pub fn Camera.nearness(self, place: Vector) -> F64 { place.dot(@to_viewer) }

// If an upright cube covers a point of the canvas, this is the nearness of its surface there.
pub fn Camera.hit(self, point: Point, center: Vector, edge: F64) -> F64? {
  offset = (point - @middle) / @scale
  from = @right * offset.x - @up * offset.y - center
  var far = -F64.infinity(), near = F64.infinity()
  for (start, step) in [(from.x, @to_viewer.x), (from.y, @to_viewer.y), (from.z, @to_viewer.z)] {
    // The line of sight is between each pair of faces for a stretch, and those have to overlap.
    (one, other) = ((-edge / 2.0 - start) / step, (edge / 2.0 - start) / step)
    far = max(far, min(one, other))
    near = min(near, max(one, other))
  }

  if far <= near { near } else { none }
}

// How brightly a surface is lit, from 0 to 1. The lamp is over the viewer's left shoulder.
pub fn Camera.light_on(self, normal: Vector) -> F64 {
  lamp = @up * 0.72 + @to_viewer * 0.6 - @right * 0.35
  (0.3 + 0.72 * normal.dot(lamp)).clamp(0.0, 1.0)
}

// The steepest that the viewer can look up or down, short of losing track of which way is south.
const steepest = 1.25

pub fn Angle.turned(self, yaw: F64, pitch: F64) -> Angle {
  Angle { yaw: @yaw + yaw, pitch: (@pitch + pitch).clamp(-steepest, steepest) }
}
