// Draws what the exploded view reveals between two dice.
import browser
import ../rules/judge { Seam }
import ../space/camera { Camera }
import ../space/layout { Layout }
import ../space/patch { Patch }
import ../space/vector { Point, Vector, toward }
import ./pen { Pen, write }

pub fn middle_of(layout: Layout, seam: Seam) -> Vector {
  (layout.centers[seam.slot] + layout.centers[seam.other]) / 2.0
}

// A thread joins two faces that touch when the block is closed.
pub fn paint_thread(pen: Pen, layout: Layout, seam: Seam) {
  from = layout.camera.project(layout.centers[seam.slot] + toward(seam.side) * 0.49)
  to = layout.camera.project(layout.centers[seam.other] - toward(seam.side) * 0.49)
  pen.begin_path()
  pen.move_to(from.x, from.y)
  pen.line_to(to.x, to.y)
  pen.line_width = layout.camera.scale * (if seam.agrees() { 0.04 } else { 0.07 })
  pen.stroke_style = if seam.agrees() { "#4fd6a0" } else { "#f0384a" }
  pen.stroke()
}

// The two numbers that disagree, starting with the upper die's or the left one's.
fn label_text(camera: Camera, seam: Seam) -> Text {
  is_first = seam.side != :top and camera.shift(toward(seam.side)).x > 0.0
  if is_first { "{seam.pips} ≠ {seam.other_pips}" } else { "{seam.other_pips} ≠ {seam.pips}" }
}

pub data Label { seam: Seam, patch: Patch }

// A label belongs between its two dice. It shrinks with them, as far as it can still be read.
pub fn label_patch(layout: Layout, seam: Seam) -> Patch {
  size = Point { x: 52.0, y: 24.0 } * (layout.camera.scale / 50.0).clamp(0.7, 1.0)
  Patch { middle: layout.camera.project(middle_of(layout, seam)), size }
}

// A line from a label to its seam, which shows if the label has had to move aside.
pub fn paint_leader(pen: Pen, layout: Layout, label: Label) {
  seam = layout.camera.project(middle_of(layout, label.seam))
  pen.begin_path()
  pen.move_to(seam.x, seam.y)
  pen.line_to(label.patch.middle.x, label.patch.middle.y)
  pen.line_width = 1.5
  pen.stroke_style = "#f0384a"
  pen.stroke()
}

pub fn paint_label(pen: Pen, camera: Camera, label: Label) {
  Patch { middle, size } = label.patch
  pen.begin_path()
  pen.round_rect(middle.x - size.x / 2.0, middle.y - size.y / 2.0, size.x, size.y, size.y / 2.0)
  pen.fill_style = "#c81e32"
  pen.fill()
  pen.line_width = 1.5
  pen.stroke_style = "white"
  pen.stroke()
  write(pen, label_text(camera, label.seam), middle, size.y * 0.6, "white")
}
