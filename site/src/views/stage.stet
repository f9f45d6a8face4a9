// The canvas that shows the block.
import browser
import ../paint/block_picture { Scene, paint_block }
import ../paint/pen { fresh_pen }
import ../rules/board { Board }
import ../space/camera { Angle }
import ../space/layout { Layout }
import ../space/vector { Point }

pub view Stage(board: Board) {
  var canvas: HTMLCanvasElement? = none
  var size = Point {}
  live scene = Scene { board, layout: Layout(board.puzzle.shape, Angle {}, 1.0, @size) }

  fn watch_size(element: HTMLCanvasElement) {
    @canvas = element
    ResizeObserver(_ => @size = Point {
      x: F64(element.client_width),
      y: F64(element.client_height),
    }).observe(element)
  }

  task repaint {
    restart on @scene, @size

    paint_block(fresh_pen(@canvas else return, @size) else return, @scene)
  }

  <canvas id="block" role="img" aria-label="The block" on.mount={watch_size(element)}></canvas>
}
