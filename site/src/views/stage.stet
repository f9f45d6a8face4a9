// The canvas that shows the block. A click on it chooses a slot, and a drag walks round it.
import browser
import page
import extra/gestures
import ../game/game
import ../game/viewpoint
import ../paint/block_picture { paint_block }
import ../paint/pen { fresh_pen }
import ../paint/scene { Scene }
import ../space/layout { Layout }
import ../space/vector { Point }

var canvas: HTMLCanvasElement? = none
var size = Point {}
var pointers = gestures.Pointers.new()

live block_layout =
  Layout(game.board.puzzle.shape, viewpoint.shown.spun_angle(), viewpoint.shown.spacing(), @size)

live block_scene = Scene {
  board: game.board,
  seams: game.seams,
  hopeless_slots: game.hopeless_slots,
  guessed_slots: game.trail.guesses.map(guess => guess.way.slot),
  lit_wall: viewpoint.lit_wall,
  layout: @block_layout,
  motion: viewpoint.shown,
  focus: game.play.focus,
  pointed_slot: game.pointed_slot,
}

task repaint {
  restart on @block_scene, @size

  paint_block(fresh_pen(@canvas else return, @size) else return, @block_scene)
}

fn watch_size(element: HTMLCanvasElement) {
  @canvas = element
  ResizeObserver(_ => {
    @size = Point { x: F64(element.client_width), y: F64(element.client_height) }
  }).observe(element)
}

fn slot_at(point: Point) -> Int? {
  @block_layout.slot_at(game.board, point, is_placing: game.play.focus is :hand(_))
}

fn slot_under(event: PointerEvent) -> Int? { slot_at(Point { x: event.x, y: event.y }) }

// The same, for an event of another element, such as a die that's being dragged from the tray.
pub fn slot_beneath(event: PointerEvent) -> Int? {
  box = try page.rect("#block")
  slot_at(Point { x: event.client_x - box.x, y: event.client_y - box.y })
}

fn follow(event: PointerEvent) {
  if @pointers.move(event) is some(motion) {
    game.point_at(none)
    viewpoint.drag_by(motion.dx, motion.dy)
  } else if @pointers.count() == 0 {
    game.point_at(slot_under(event))
  }
}

fn tap(event: PointerEvent) {
  if slot_under(event) is some(slot) { game.choose_slot(slot) } else { game.let_go() }
}

pub view Stage() {
  <canvas
    id="block"
    class.aiming={game.pointed_slot is not none}
    role="img"
    aria-label="The block"
    on.mount={watch_size(element)}
    on.pointerdown={if event.button == 0 { @pointers.press(event) }}
    on.pointermove={follow(event)}
    on.pointerup={if @pointers.lift(event) { tap(event) }}
    on.pointercancel={@pointers.cancel(event)}
    on.pointerleave={game.point_at(none)}
  ></canvas>
}
