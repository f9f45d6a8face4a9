// The part of a canvas that a label or a sign takes up.
import ./vector { Point }

pub data Patch { middle: Point, size: Point }

fn Patch.overlaps(self, other: Patch) -> Bool {
  (apart, needed) = (other.middle - @middle, (other.size + @size) / 2.0)
  apart.x.abs() < needed.x and apart.y.abs() < needed.y
}

fn Patch.is_within(self, canvas: Point) -> Bool {
  half = @size / 2.0
  half.x <= @middle.x <= canvas.x - half.x and half.y <= @middle.y <= canvas.y - half.y
}

// Moves each patch in turn clear of the obstacles and the patches before it. One that has no room
// nearby stays where it's wanted.
pub fn spread_out(wanted: [Patch], obstacles: [Patch], canvas: Point) -> List<Patch> {
  var taken: List<Patch> = obstacles
  for patch in wanted { taken.push(patch.clear_of(taken, canvas) else patch) }
  taken[obstacles.size..]
}

// This patch, moved as little as it takes to clear the others, or none if there's no room nearby.
fn Patch.clear_of(self, others: [Patch], canvas: Point) -> Patch? {
  for step in 0..2500 {
    moved = Patch { ..self, middle: @middle + nudge(step) }
    if moved.is_within(canvas) and not others.any(other => moved.overlaps(other)) { return moved }
  }

  none
}

// The steps spiral out from nothing, as evenly as the seeds of a sunflower.
fn nudge(step: Int) -> Point {
  heading = 2.39996 * F64(step)
  Point { x: heading.cos(), y: heading.sin() } * (4.0 * F64(step).sqrt())
}
