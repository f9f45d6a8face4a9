// Small helpers for drawing on a canvas.
import browser
import math { tau }
import ../rules/side { Side }
import ../space/camera { Camera }
import ../space/vector { Point, Vector, toward }

pub type Pen = CanvasRenderingContext2D

// Wipes a canvas, and gives it as many pixels as the screen has there, so that its lines are sharp.
pub fn fresh_pen(canvas: HTMLCanvasElement, size: Point) -> Pen? {
  ratio = window.device_pixel_ratio
  (width, height) = (
    (size.x * ratio).round().to_int_clamped(1, 8192),
    (size.y * ratio).round().to_int_clamped(1, 8192),
  )
  if canvas.width != width { canvas.width = width }
  if canvas.height != height { canvas.height = height }
  pen = try canvas.get_context("2d")
  pen.set_transform(ratio, 0.0, 0.0, ratio, 0.0, 0.0)
  pen.clear_rect(0, 0, size.x + 1.0, size.y + 1.0)
  pen.line_join = :round
  pen.line_cap = :round
  pen
}

// A square in space, by its middle and two of its edges.
pub data Square { middle: Vector, across: Vector, down: Vector }

// One face of an upright cube.
pub fn face_of(center: Vector, edge: F64, side: Side) -> Square {
  across = toward(if side is :east | :west { :south } else { :east })
  Square {
    middle: center + toward(side) * (edge / 2.0),
    across: across * edge,
    down: toward(side).cross(across) * edge,
  }
}

// Adds a square's outline to the path.
pub fn trace_square(pen: Pen, camera: Camera, square: Square) {
  for at, (u, v) in [(-0.5, -0.5), (0.5, -0.5), (0.5, 0.5), (-0.5, 0.5)] {
    corner = camera.project(square.middle + square.across * u + square.down * v)
    if at == 0 { pen.move_to(corner.x, corner.y) } else { pen.line_to(corner.x, corner.y) }
  }

  pen.close_path()
}

// Runs `paint` with the pen lying on a square, whose middle is the origin and whose edges are 1.
pub fn on_square(pen: Pen, camera: Camera, square: Square, paint: fn()) {
  (across, down) = (camera.shift(square.across), camera.shift(square.down))
  middle = camera.project(square.middle)
  pen.save()
  pen.transform(across.x, across.y, down.x, down.y, middle.x, middle.y)
  paint()
  pen.restore()
}

pub fn fill_circle(pen: Pen, middle: Point, radius: F64, color: Str) {
  pen.fill_style = color
  pen.begin_path()
  pen.arc(middle.x, middle.y, radius, 0, tau)
  pen.fill()
}

pub fn write(pen: Pen, text: Str, middle: Point, size: F64, color: Str) {
  pen.font = "700 {size}px system-ui, sans-serif"
  pen.text_align = :center
  pen.text_baseline = :middle
  pen.fill_style = color
  pen.fill_text(text, middle.x, middle.y + size * 0.06)
}
