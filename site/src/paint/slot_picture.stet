// Draws a slot that has no die: a faint frame, with a small cube in the middle to aim at.
import browser
import ../rules/side { Side }
import ../space/camera { Camera }
import ../space/layout { marker_edge }
import ../space/vector { Vector, toward }
import ./pen { Pen, face_of, trace_square }

// The color is red, green and blue, and the strength is how solid the frame looks.
pub table SlotLook | color: Str    | strength: F64 {
  plain            | "190 245 230" | 1.0
  pointed          | "255 255 255" | 2.6
  chosen           | "255 205 90"  | 4.0
}

pub fn paint_empty_slot(pen: Pen, camera: Camera, center: Vector, look: SlotLook) {
  color = look.color
  front = Side.all.filter(side => camera.nearness(toward(side)) > 0.0)
  pen.line_width = 1.2
  for side in front {
    pen.begin_path()
    trace_square(pen, camera, face_of(center, 1.0, side))
    pen.fill_style = "rgb({color} / {0.08 * look.strength * camera.light_on(toward(side))})"
    pen.fill()
    pen.stroke_style = "rgb({color} / {0.24 * look.strength})"
    pen.stroke()
  }

  for side in front {
    pen.begin_path()
    trace_square(pen, camera, face_of(center, marker_edge * 0.55, side))
    pen.fill_style = "rgb(16 66 62 / 0.8)"
    pen.fill()
    pen.fill_style = "rgb({color} / {0.12 + 0.45 * camera.light_on(toward(side))})"
    pen.fill()
    pen.stroke_style = "rgb({color} / 0.9)"
    pen.stroke()
  }
}
