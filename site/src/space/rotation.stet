// Any way that a die can be turned, including those that it passes through while it rolls.
import ../rules/orientation { Orientation }
import ../rules/side { Side }
import ./vector { Vector, toward }

// A quaternion whose length is 1.
pub data Rotation { w: F64 = 1.0, x: F64 = 0.0, y: F64 = 0.0, z: F64 = 0.0 }
Rotation is vector

pub fn Rotation.of(pose: Orientation) -> Rotation {
  // These are the rows of the rotation's matrix.
  (a, b, c) = (row(pose, :east), row(pose, :top), row(pose, :south))

  // Each of these is a multiple of the answer, and at least one of them isn't zero.
  multiples = [
    Rotation { w: 1.0 + a.x + b.y + c.z, x: c.y - b.z, y: a.z - c.x, z: b.x - a.y },
    Rotation { w: c.y - b.z, x: 1.0 + a.x - b.y - c.z, y: a.y + b.x, z: a.z + c.x },
    Rotation { w: a.z - c.x, x: a.y + b.x, y: 1.0 - a.x + b.y - c.z, z: b.z + c.y },
    Rotation { w: b.x - a.y, x: a.z + c.x, y: b.z + c.y, z: 1.0 - a.x - b.y + c.z },
  ]
  (multiples.first_where(it => it.dot(it) > 0.0) else panic("one isn't zero")).normalized()
}

fn row(pose: Orientation, side: Side) -> Vector { toward(pose.face_toward(side)) }

fn Rotation.dot(self, other: Rotation) -> F64 {
  @w * other.w + @x * other.x + @y * other.y + @z * other.z
}

fn Rotation.normalized(self) -> Rotation { self / @dot(self).sqrt() }

pub fn Rotation.apply(self, point: Vector) -> Vector {
  axis = Vector { x: @x, y: @y, z: @z }
  twice = axis.cross(point) * 2.0
  point + twice * @w + axis.cross(twice)
}

// How many times wider a cube is than when it lies square, along the axis where that's most.
pub fn Rotation.reach(self) -> F64 {
  var extent = Vector {}
  for side in [Side.east, Side.top, Side.south] {
    edge = @apply(toward(side))
    extent += Vector { x: edge.x.abs(), y: edge.y.abs(), z: edge.z.abs() }
  }

  max(extent.x, max(extent.y, extent.z))
}

// Goes this share of the way to `goal`, by the shorter way round, and arrives once it's very near.
pub fn Rotation.eased(self, goal: Rotation, share: F64) -> Rotation {
  closeness = @dot(goal)
  if closeness.abs() > 0.99999 { return goal }
  nearer = if closeness < 0.0 { goal * -1.0 } else { goal }
  (self + (nearer - self) * share).normalized()
}

test "a die is drawn with each face where the rules say that it is" (
  pose: Orientation,
  side: Side,
) {
  expect Rotation.of(pose).apply(toward(pose.face_toward(side))).dot(toward(side)) > 0.9999
}

test "a roll comes to rest exactly" (from: Orientation, to: Orientation) {
  var rotation = Rotation.of(from)
  for _ in 0..60 { rotation = rotation.eased(Rotation.of(to), 0.2) }
  expect rotation == Rotation.of(to)
}
