// The canvas that shows the block, and takes clicks on its slots.
import browser
import ../game/game
import ../paint/block_picture { Scene, paint_block }
import ../paint/pen { fresh_pen }
import ../space/camera { Angle }
import ../space/layout { Layout }
import ../space/vector { Point }

var canvas: HTMLCanvasElement? = none
var size = Point {}

live block_layout = Layout(game.board.puzzle.shape, Angle {}, 1.0, @size)

live scene = Scene {
  board: game.board,
  layout: @block_layout,
  focus: game.play.focus,
  pointed_slot: game.pointed_slot,
}

task repaint {
  restart on @scene, @size

  paint_block(fresh_pen(@canvas else return, @size) else return, @scene)
}

fn watch_size(element: HTMLCanvasElement) {
  @canvas = element
  ResizeObserver(_ => {
    @size = Point { x: F64(element.client_width), y: F64(element.client_height) }
  }).observe(element)
}

fn slot_under(event: PointerEvent) -> Int? {
  @block_layout.slot_at(game.board, Point { x: event.x, y: event.y })
}

pub view Stage() {
  <canvas
    id="block"
    class.aiming={game.pointed_slot is not none}
    role="img"
    aria-label="The block"
    on.mount={watch_size(element)}
    on.pointermove={game.point_at(slot_under(event))}
    on.pointerleave={game.point_at(none)}
    on.click={if slot_under(event) is some(slot) { game.choose_slot(slot) } else { game.let_go() }}
  ></canvas>
}
