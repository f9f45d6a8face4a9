// Draws a guess's number on the block.
import browser
import ../space/layout { Layout }
import ../space/patch { Patch }
import ../space/vector { Point, Vector }
import ./pen { Pen, fill_circle, write }

pub data Badge { number: Int, slot: Int, patch: Patch }

// The map and the tray have this color too.
const violet = "#5b3df0"

// The steps from a slot's middle to its nearest corner, one along each axis.
fn steps_to_corner(layout: Layout) -> List<Vector> {
  [Vector { x: 0.5 }, Vector { y: 0.5 }, Vector { z: 0.5 }].map(
    step => if layout.camera.nearness(step) > 0.0 { step } else { step * -1.0 }
  )
}

// A badge belongs on its slot's nearest corner, since there are no pips there for it to hide.
pub fn badge_patch(layout: Layout, slot: Int) -> Patch {
  var corner = layout.centers[slot]
  for step in steps_to_corner(layout) { corner += step }
  width = (layout.camera.scale * 0.26).clamp(17.0, 28.0)
  Patch { middle: layout.camera.project(corner), size: Point { x: width, y: width } }
}

// Other slots share that corner, so lines run from it along this one's edges. Another goes to the
// badge, and shows if that has had to move aside.
pub fn paint_leaders(pen: Pen, layout: Layout, badge: Badge) {
  home = badge_patch(layout, badge.slot).middle
  ends = steps_to_corner(layout).map(step => home - layout.camera.shift(step) * 1.5)
  pen.begin_path()
  for end in ends + [badge.patch.middle] {
    pen.move_to(home.x, home.y)
    pen.line_to(end.x, end.y)
  }

  pen.line_width = 2.5
  pen.stroke_style = violet
  pen.stroke()
}

pub fn paint_badge(pen: Pen, badge: Badge) {
  Patch { middle, size } = badge.patch
  fill_circle(pen, middle, size.x / 2.0, "white")
  fill_circle(pen, middle, size.x / 2.0 - 1.5, violet)
  write(pen, "{badge.number}", middle, size.y * 0.58, "white")
}
