// The chosen die up close, with the buttons that roll it.
import icons { Icon }
import extra/gestures
import ../game/game
import ../game/viewpoint
import ../game/words
import ../paint/die_picture { DiePicture }
import ../space/roll { Roll, roll_for_swipe }
import ../space/vector { Point }
import ./die_canvas { DieCanvas }

pub view Hand() {
  <div class="pad" role="group" aria-label="Roll the chosen die">
    <RollButton way={:twist_left}><Icon name={icons.rotate_ccw}/></RollButton>
    <RollButton way={:up}><Icon name={icons.arrow_up}/></RollButton>
    <RollButton way={:twist_right}><Icon name={icons.rotate_cw}/></RollButton>
    <RollButton way={:left}><Icon name={icons.arrow_left}/></RollButton>
    <div class="palm">
      if game.play.chosen_die() is some(die) {
        <ChosenDie die={die}/>
      } else {
        <span>
          if game.is_solved { "Well built" } else { "Choose a die" }
        </span>
      }
    </div>
    <RollButton way={:right}><Icon name={icons.arrow_right}/></RollButton>
    <span></span>
    <RollButton way={:down}><Icon name={icons.arrow_down}/></RollButton>
    <button
      class="icon"
      aria-label="Take out"
      data-tip="Take out"
      data-tip-keys="Backspace"
      disabled={not game.play.can_take_out()}
      on.click={game.take_out()}
    >
      <Icon name={icons.hand}/>
    </button>
  </div>
}

view RollButton(way: Roll, children: view()) {
  <button
    class="icon"
    aria-label={way.label}
    data-tip={way.label}
    data-tip-keys={way.key_cap}
    disabled={not game.play.can_roll()}
    on.click={viewpoint.roll_die(way)}
  >
    children()
  </button>
}

// A swipe across the die rolls it once.
view ChosenDie(die: Int) {
  var pointers = gestures.Pointers.new()
  var swipe: Point? = none
  live picture = DiePicture {
    die: game.board.puzzle.dice[die],
    rotation: viewpoint.shown.dice[die].rotation,
    material: if game.board.can_move(die) { :ivory } else { :stone },
  }

  fn follow(event: PointerEvent) {
    (some(motion), some(so_far)) = (@pointers.move(event), @swipe) else return
    moved = so_far + Point { x: motion.dx, y: motion.dy }
    @swipe = moved
    if roll_for_swipe(moved.x, moved.y) is some(way) {
      @swipe = none
      viewpoint.roll_die(way)
    }
  }

  <DieCanvas
    picture={@picture}
    angle={viewpoint.shown.angle}
    width={168.0}
    role="img"
    aria-label="The chosen die"
    aria-description={words.faces_of(game.board, die)}
    on.pointerdown={
      @pointers.press(event)
      @swipe = Point {}
    }
    on.pointermove={follow(event)}
    on.pointerup={@pointers.lift(event)}
    on.pointercancel={@pointers.cancel(event)}
  />
}
