// A small picture of a level's shape. Its dice are only for show, so it gives nothing away.
import browser
import ../rules/die { Die }
import ../rules/orientation { orientations }
import ../rules/shape { Shape }
import ../space/camera { Angle }
import ../space/layout { Layout }
import ../space/rotation { Rotation }
import ../space/vector { Point }
import ./die_picture { DiePicture, paint_die }
import ./pen { Pen }

pub fn paint_thumbnail(pen: Pen, shape: Shape, size: Point, is_built: Bool) {
  // A layout leaves room for a table, which isn't drawn here, so it's made for a larger canvas.
  bleed = Point { x: 34.0, y: 26.0 }
  layout = Layout(shape, Angle {}, 1.0, size + bleed * 2.0)
  pen.translate(-bleed.x, 5.0 - bleed.y)
  for slot in shape.slots().sorted_by(it => layout.camera.nearness(layout.centers[it])) {
    paint_die(pen, layout.camera, DiePicture {
      die: Die { faces: if is_built { [1, 6, 5, 2, 3, 4] } else { [0; 6] } },
      rotation: Rotation.of(orientations[slot * 7 % orientations.size]),
      center: layout.centers[slot],
      material: if is_built { :ivory } else { :stone },
    })
  }
}
