// Draws a guess's number on the block.
import browser
import ../space/layout { Layout }
import ../space/patch { Patch }
import ../space/vector { Point }
import ./pen { Pen, fill_circle, write }

pub data Badge { number: Int, slot: Int, patch: Patch }

// The map and the tray have this color too.
const violet = "#5b3df0"

// A badge belongs in the middle of its slot.
pub fn badge_patch(layout: Layout, slot: Int) -> Patch {
  width = (layout.camera.scale * 0.3).clamp(17.0, 30.0)
  Patch { middle: layout.camera.project(layout.centers[slot]), size: Point { x: width, y: width } }
}

// A line from a badge to its slot, which shows if the badge has had to move aside.
pub fn paint_leader(pen: Pen, layout: Layout, badge: Badge) {
  home = badge_patch(layout, badge.slot).middle
  pen.begin_path()
  pen.move_to(home.x, home.y)
  pen.line_to(badge.patch.middle.x, badge.patch.middle.y)
  pen.line_width = 2.5
  pen.stroke_style = violet
  pen.stroke()
}

pub fn paint_badge(pen: Pen, badge: Badge) {
  Patch { middle, size } = badge.patch
  fill_circle(pen, middle, size.x / 2.0, "white")
  fill_circle(pen, middle, size.x / 2.0 - 1.5, violet)
  write(pen, "{badge.number}", middle, size.y * 0.58, "white")
}
