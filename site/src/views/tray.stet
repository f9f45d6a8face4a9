// The dice that are still to be placed.
import icons { Icon }
import extra/gestures
import ../game/game
import ../game/viewpoint
import ../game/words
import ../paint/die_picture { DiePicture }
import ../paint/pips
import ../rules/die { Die }
import ../space/camera { Angle }
import ../space/roll { angle_facing }
import ../space/rotation { Rotation }
import ../space/vector { Point }
import ./die_canvas { DieCanvas }
import ./plan
import ./stage

live crossed_dice =
  game.play.chosen_empty_slot().map(slot => game.trail.crossed_dice(game.board, slot)) else []

pub view Tray() {
  <ul class="tray" aria-label="Tray" tabindex="-1">
    for die in game.board.tray() { <li><TrayDie die={die}/></li> }
    if game.board.tray().is_empty() {
      <li class="none-left">"Every die is in, but the block isn't right yet."</li>
    }
  </ul>
}

// A die can be clicked, or dragged to a slot.
view TrayDie(die: Int) {
  var pointers = gestures.Pointers.new()
  var carried_to: Point? = none
  var was_dragged = false
  live is_held = game.play.focus == :hand(die)
  live is_crossed = @crossed_dice.has(die)
  live angle = angle_facing(viewpoint.front, Angle {})
  live picture = DiePicture {
    die: game.board.puzzle.dice[die],
    rotation: Rotation.of(game.board.poses[die]),
  }

  fn carry(event: PointerEvent) {
    motion = @pointers.move(event) else return
    if not @was_dragged {
      // A finger that sets off sideways is scrolling the tray, and the browser is about to take it.
      if event.touch and motion.dx.abs() >= motion.dy.abs() { return }
      game.pick_up(die)
    }

    @was_dragged = true
    @carried_to = Point { x: event.client_x, y: event.client_y }
    game.point_at(slot_beneath(event))
  }

  // Escape lets go of a die that's being carried, and then there's nothing to drop.
  fn drop(event: PointerEvent) {
    @pointers.lift(event)
    if @carried_to is none { return }
    stop_carrying()
    slot = slot_beneath(event) else return
    if @is_held and game.board.can_change(slot) { game.choose_slot(slot) }
  }

  fn stop_carrying() {
    @carried_to = none
    game.point_at(none)
  }

  <button
    class="plain"
    aria-label={words.die_name(die)}
    aria-description="{words.faces_of(game.board, die)}{if @is_crossed { ", crossed out" } else { "" }}"
    aria-pressed={@is_held}
    on.pointerdown={
      @was_dragged = false
      if event.button == 0 { @pointers.press(event) }
    }
    on.pointermove={carry(event)}
    on.pointerup={drop(event)}
    on.pointercancel={
      @pointers.cancel(event)
      stop_carrying()
    }
    // A drag ends with a click, which would put the die down again. A key's click has no count.
    on.click={if event.click_count == 0 or not @was_dragged { game.choose_die(die) }}
  >
    <DieCanvas picture={@picture} angle={@angle} width={72.0} aria-hidden="true"/>
    <Numbers die={@picture.die}/>
    if @is_crossed { <span class="cross"><Icon name={icons.x}/></span> }
  </button>
  if @carried_to is some(point) and @is_held and not is_previewed() {
    <div class="carried" style.left="{point.x}px" style.top="{point.y}px">
      <DieCanvas picture={@picture} angle={@angle} width={96.0} aria-hidden="true"/>
    </div>
  }
}

// The map lies over the canvas.
fn slot_beneath(event: PointerEvent) -> Int? {
  plan.slot_beneath(event) else stage.slot_beneath(event)
}

// Each column is a pair of opposite faces. They stay put as the die rolls.
view Numbers(die: Die) {
  <span class="numbers">
    for at, count in die.faces key at { <span style.color={pips.color(count)}>{count}</span> }
  </span>
}

// Over an empty slot, the canvas shows the carried die itself.
fn is_previewed() -> Bool {
  game.pointed_slot is some(slot) and game.board.occupants[slot] is none
}
