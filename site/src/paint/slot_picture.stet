// Draws a slot that has no die: a frame of glass, with a small cube in the middle to aim at.
import browser
import ../rules/side { Side }
import ../space/camera { Camera }
import ../space/layout { marker_edge }
import ../space/patch { Patch }
import ../space/vector { Point, Vector, toward }
import ./pen { Pen, face_of, trace_square, write }

// The color is red, green and blue, and the strength is how solid the frame looks.
pub table SlotLook | color: Str    | strength: F64 {
  plain            | "190 245 230" | 1.0
  hopeless         | "255 150 60"  | 1.8
  pointed          | "255 255 255" | 2.6
  chosen           | "255 205 90"  | 4.0
}

fn front_sides(camera: Camera) -> List<Side> {
  Side.all.filter(side => camera.nearness(toward(side)) > 0.0)
}

pub fn paint_frame(pen: Pen, camera: Camera, center: Vector, look: SlotLook, lit_side: Side?) {
  pen.line_width = 1.2
  for side in front_sides(camera) {
    glass = "rgb({look.color} / {0.08 * look.strength * camera.light_on(toward(side))})"
    pen.begin_path()
    trace_square(pen, camera, face_of(center, 1.0, side))
    pen.fill_style = if side == lit_side { "rgb(60 190 255 / 0.35)" } else { glass }
    pen.fill()

    // The dark line shows against the dice, and the light one against the table.
    for color in ["rgb(0 110 95 / 0.5)", "rgb({look.color} / {0.2 * look.strength})"] {
      pen.stroke_style = color
      pen.stroke()
    }
  }
}

pub fn paint_marker(pen: Pen, camera: Camera, center: Vector, look: SlotLook) {
  pen.line_width = 1.2
  pen.stroke_style = "rgb({look.color} / 0.9)"
  for side in front_sides(camera) {
    pen.begin_path()
    trace_square(pen, camera, face_of(center, marker_edge, side))
    pen.fill_style = "rgb(16 66 62 / 0.8)"
    pen.fill()
    pen.fill_style = "rgb({look.color} / {0.12 + 0.45 * camera.light_on(toward(side))})"
    pen.fill()
    pen.stroke()
  }
}

// Traces a slot's edges over whatever is in front of it, and washes its hidden sides with gold.
pub fn paint_outline(pen: Pen, camera: Camera, center: Vector, hidden_sides: [Side]) {
  for side in hidden_sides {
    pen.begin_path()
    trace_square(pen, camera, face_of(center, 1.0, side))
    pen.fill_style = "hsl(45 100% {34.0 + 26.0 * camera.light_on(toward(side))}% / 0.55)"
    pen.fill()
  }

  pen.begin_path()
  for side in front_sides(camera) { trace_square(pen, camera, face_of(center, 1.0, side)) }
  width = (camera.scale * 0.04).clamp(2.5, 4.0)
  for (color, extra) in [("#3a1c00", 2.0), ("#ffc233", 0.0)] {
    pen.line_width = width + extra
    pen.stroke_style = color
    pen.stroke()
  }
}

fn warning_half_width(camera: Camera) -> F64 { (camera.scale * 0.17).clamp(8.0, 22.0) }

pub fn warning_patch(camera: Camera, center: Vector) -> Patch {
  size = Point { x: 2.3, y: 2.5 } * warning_half_width(camera)
  Patch { middle: camera.project(center), size }
}

// A hopeless slot has a warning sign in place of its marker.
pub fn paint_warning(pen: Pen, camera: Camera, center: Vector) {
  middle = camera.project(center)
  half = warning_half_width(camera)
  pen.begin_path()
  pen.move_to(middle.x, middle.y - half * 1.1)
  pen.line_to(middle.x + half, middle.y + half * 0.7)
  pen.line_to(middle.x - half, middle.y + half * 0.7)
  pen.close_path()

  // The dark rim shows against the chosen slot's gold.
  pen.stroke_style = "#3a1c00"
  pen.line_width = half * 0.3 + 2.0
  pen.stroke()
  pen.fill_style = "#ff9f38"
  pen.stroke_style = "#ff9f38"
  pen.line_width = half * 0.3
  pen.fill()
  pen.stroke()
  write(pen, "!", middle, half * 1.3, "#3a1c00")
}
