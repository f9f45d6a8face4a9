// Draws one die, with rounded edges, however it's turned.
import browser
import ../rules/die { Die, Pips }
import ../rules/side { Side }
import ../space/camera { Camera }
import ../space/rotation { Rotation }
import ../space/vector { Point, Vector, toward }
import ./pen { Pen, Square, face_of, fill_circle, on_square, trace_square }
import ./pips

// The given dice are of stone, and the player's are of ivory.
pub table Material | hue: Int | saturation: Int | lightness: F64 {
  ivory            | 44       | 62              | 96.0
  stone            | 208      | 30              | 87.0
}

pub data DiePicture {
  die: Die,
  rotation: Rotation,
  center: Vector = Vector {},
  edge: F64 = 0.98,
  material: Material = :ivory,
  opacity: F64 = 1.0,
  tints: [Literal?; 6] = [none; 6],  // A wash of color for each of its faces.
  halo: Literal? = none,             // The color of a line round it.
}

// The radius of a die's edges, as a share of its width.
const rounding = 0.075

pub fn paint_die(pen: Pen, camera: Camera, picture: DiePicture) {
  pen.global_alpha = picture.opacity
  paint_body(pen, camera, picture)
  for face in Side.all {
    normal = picture.rotation.apply(toward(face))
    if camera.nearness(normal) <= 0.01 { continue }
    on_square(pen, camera, picture.square(face, picture.edge), () => {
      fill_face(pen, picture.material.shade(camera.light_on(normal)))
      if picture.tints[Int(face)] is some(tint) { fill_face(pen, tint) }
      paint_pips(pen, picture.die.faces[Int(face)])
    })
  }

  pen.global_alpha = 1
}

fn DiePicture.square(self, face: Side, edge: F64) -> Square {
  upright = face_of(Vector {}, edge, face)
  Square {
    middle: @center + @rotation.apply(upright.middle),
    across: @rotation.apply(upright.across),
    down: @rotation.apply(upright.down),
  }
}

// A smaller cube that's outlined with a thick, round pen has just the outline of a rounded one.
fn paint_body(pen: Pen, camera: Camera, picture: DiePicture) {
  pen.begin_path()
  for face in Side.all {
    if camera.nearness(picture.rotation.apply(toward(face))) > 0.0 {
      trace_square(pen, camera, picture.square(face, picture.edge * (1.0 - 2.0 * rounding)))
    }
  }

  width = picture.edge * camera.scale
  pen.line_width = 2.0 * rounding * width + (if picture.halo is none { 1.5 } else { 8.0 })
  pen.stroke_style = picture.halo else "rgb(8 24 26 / 0.55)"
  pen.stroke()

  middle = camera.project(picture.center)
  glaze =
    pen.create_radial_gradient(middle.x, middle.y - width * 0.2, 0, middle.x, middle.y, width * 0.9)
  glaze.add_color_stop(0, picture.material.shade(1.1))
  glaze.add_color_stop(1, picture.material.shade(0.1))
  pen.line_width = 2.0 * rounding * width
  pen.stroke_style = glaze
  pen.fill_style = glaze
  pen.fill()
  pen.stroke()
}

fn fill_face(pen: Pen, color: Str) {
  half = 0.5 - rounding
  pen.fill_style = color
  pen.begin_path()
  pen.round_rect(-half, -half, 2.0 * half, 2.0 * half, 0.09)
  pen.fill()
}

fn paint_pips(pen: Pen, count: Pips) {
  for spot in pips.spots(count) {
    fill_circle(pen, spot, pips.radius(count) + 0.012, "rgb(0 0 0 / 0.12)")
    fill_circle(pen, spot, pips.radius(count), pips.color(count))
  }
}

// The color in full light when `light` is 1, and in shadow when it's 0.
fn Material.shade(self, light: F64) -> Text {
  "hsl({@hue} {F64(@saturation) * (0.45 + 0.55 * light)}% {@lightness - 21.0 * (1.0 - light)}%)"
}
