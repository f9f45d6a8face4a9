import browser
import ../paint/die_picture { DiePicture, paint_die }
import ../paint/pen { fresh_pen }
import ../space/camera { Angle, Camera }
import ../space/vector { Point }

// One die by itself. It's drawn for a square of `width` pixels, and the styles may shrink that.
pub view DieCanvas(picture: DiePicture, angle: Angle, width: F64, ...canvas) {
  var surface: HTMLCanvasElement? = none

  task repaint {
    restart on picture, angle, @surface

    size = Point { x: width, y: width }
    pen = fresh_pen(@surface else return, size) else return
    paint_die(pen, Camera(angle, size / 2.0, width * 0.59), picture)
  }

  <canvas on.mount={@surface = element} ...></canvas>
}
