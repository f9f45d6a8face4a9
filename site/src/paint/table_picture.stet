// The round table that the block stands on, with the points of the compass at its rim.
import browser
import math { tau }
import ../rules/side { Side }
import ../space/layout { Layout }
import ../space/vector { Point, Vector, toward }
import ./pen { Pen, Square, fill_circle, on_square, write }

pub fn paint_table(pen: Pen, layout: Layout) {
  on_square(pen, layout.camera, ground_at(layout, Vector {}), () => {
    felt = pen.create_radial_gradient(0, 0, 0, 0, 0, layout.table_radius)
    felt.add_color_stop(0, "rgb(64 160 140 / 0.5)")
    felt.add_color_stop(1, "rgb(40 120 108 / 0.26)")
    pen.fill_style = felt
    pen.begin_path()
    pen.arc(0, 0, layout.table_radius, 0, tau)
    pen.fill()
    pen.line_width = 1.5 / layout.camera.scale
    pen.stroke_style = "rgb(226 190 110 / 0.5)"
    pen.stroke()
  })

  for center in layout.centers {
    if center.y < layout.floor + 0.6 { paint_shadow(pen, layout, center) }
  }
}

fn ground_at(layout: Layout, place: Vector) -> Square {
  Square {
    middle: Vector { ..place, y: layout.floor },
    across: toward(:east),
    down: toward(:south),
  }
}

fn paint_shadow(pen: Pen, layout: Layout, center: Vector) {
  on_square(pen, layout.camera, ground_at(layout, center), () => {
    pen.fill_style = "rgb(0 14 16 / 0.07)"
    for ring in 0..6 {
      half = 0.47 + 0.025 * F64(ring)
      pen.begin_path()
      pen.round_rect(-half, -half, 2.0 * half, 2.0 * half, half - 0.4)
      pen.fill()
    }
  })
}

pub const compass: [Side; 4] = [:north, :east, :south, :west]

pub fn compass_place(layout: Layout, side: Side) -> Vector {
  Vector { ..toward(side) * layout.table_radius, y: layout.floor }
}

pub fn paint_compass_point(pen: Pen, layout: Layout, side: Side) {
  middle = layout.camera.project(compass_place(layout, side))
  fill_circle(pen, middle, 14.0, "#c9a961")
  fill_circle(pen, middle, 12.5, "#10302f")
  write(pen, side.label.first_bytes(1), middle, 13.0, "#f2d793")
}
