// A map of the block, a layer at a time. It reaches the slots that are buried on the canvas, and it
// works from the keyboard.
import page { Rect }
import ../game/game
import ../game/words
import ../rules/shape { Shape }

pub view Plan() {
  live shape = game.board.puzzle.shape
  live layers = span_of(@shape.cells.map(cell => Int(cell.y)))
  live columns = span_of(@shape.cells.map(cell => Int(cell.x)))

  <div class="plan" role="group" aria-label="Slots, by layer">
    <div class="letters" aria-hidden="true">
      for x in 0..@columns { <span>{words.column_letter(x)}</span> }
    </div>
    for layer in reverse 0..@layers {
      slots = @shape.slots().filter(slot => @shape.cells[slot].y == layer)
      <div class="layer">
        <span class="layer-name" aria-hidden="true">
          "L"<span class="long">"ayer "</span>{layer + 1}
        </span>
        <div class="row-numbers" aria-hidden="true">
          for z in 0..span_of(slots.map(slot => Int(@shape.cells[slot].z))) { <span>{z + 1}</span> }
        </div>
        <div class="slots">
          for slot in slots { <SlotButton shape={@shape} slot={slot}/> }
        </div>
      </div>
    }
  </div>
}

fn span_of(coordinates: [Int]) -> Int { (coordinates.max() else 0) + 1 }

// The slot that's under an event of another element, such as a die that's being dragged.
pub fn slot_beneath(event: PointerEvent) -> Int? {
  pointer = Rect { x: event.client_x, y: event.client_y, width: 1.0, height: 1.0 }
  game.board.puzzle.shape.slots().first_where(slot => {
    page.rect("#slot-{slot}") is some(box) and box.overlaps(pointer)
  })
}

view SlotButton(shape: Shape, slot: Int) {
  live state = state_of(slot)
  live ways = if @state == :vacant { few_ways_left(slot) } else { none }
  live guess = game.trail.number_at(slot)

  <button
    id="slot-{slot}"
    class="plain {@state.name}"
    class.pointed={game.pointed_slot == slot}
    style.grid-column="{shape.cells[slot].x + 1}"
    style.grid-row="{shape.cells[slot].z + 1}"
    aria-label={words.slot_name(shape, slot)}
    aria-description={description(@state, @ways, @guess)}
    aria-pressed={game.play.chosen_slot() == slot}
    on.click={game.choose_slot(slot)}
    on.pointerenter={game.point_at(slot)}
    on.pointerleave={game.point_at(none)}
    on.focus={game.point_at(slot)}
    on.blur={game.point_at(none)}
  >
    if @state == :hopeless { "!" } else if @state == :disagreeing { "≠" }
    if @ways is some(count) { <span class="ways">{count}</span> }
    if @guess is some(number) { <span class="guess">{number}</span> }
  </button>
}

const most_ways_shown = 9

fn few_ways_left(slot: Int) -> Int? {
  count = game.trail.fits_left(game.board, slot).size
  if count <= most_ways_shown { count } else { none }
}

fn description(state: SlotState, ways: Int?, guess: Int?) -> Text {
  var text = "{state.name}"
  if ways is some(count) { text.add(", {count.with_noun("way", "ways")} left") }
  if guess is some(number) { text.add(", guess {number}") }
  text
}

type SlotState = vacant | hopeless | given | filled | disagreeing

fn state_of(slot: Int) -> SlotState {
  if game.hopeless_slots.has(slot) { return :hopeless }
  if game.board.occupants[slot] is none { return :vacant }
  if game.board.is_fixed[slot] { return :given }
  disagrees = game.seams.any(seam => not seam.agrees() and seam.involves(slot))
  if disagrees { :disagreeing } else { :filled }
}
