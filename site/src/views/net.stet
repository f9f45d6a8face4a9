// The chosen die unfolded, with what its slot needs beneath each face.
import ../game/game
import ../game/viewpoint
import ../game/words
import ../paint/pips
import ../rules/die { Pips }
import ../rules/fit { Need }
import ../rules/side { Side }
import ../space/roll { left_of, right_of }

// With nothing chosen, the net shows the slot that the player is pointing at.
live slot = game.play.chosen_slot() else game.pointed_slot
live shown_die = game.play.chosen_die() else die_in(@slot)

fn die_in(place: Int?) -> Int? { game.board.occupants[try place] }

pub view Net() {
  live front = viewpoint.front

  <div class="unfolded">
    <p class="caption">{caption()}</p>
    <ul class="net" aria-label="Faces">
      <Face side={:top} place="above"/>
      <Face side={left_of(@front)} place="left"/>
      <Face side={@front} place="front"/>
      <Face side={right_of(@front)} place="right"/>
      <Face side={@front.opposite()} place="back"/>
      <Face side={:bottom} place="below"/>
    </ul>
  </div>
}

fn caption() -> Text {
  if @slot is some(place) { return words.slot_name(game.board.puzzle.shape, place) }
  if @shown_die is none { "" } else { "In your hand" }
}

view Face(side: Side, place: Literal) {
  live count = @shown_die.map(die => game.board.die_shows(die, side))
  live need = @slot.map(it => fit.need(game.board, it, side))

  <li class="face-{side.name}" style.grid-area={place}>
    <span class="name">{side.label}</span>
    if @count is some(count) {
      <Spots class="shown" count={count}/>
    } else if @need?.choices() is some([only]) {
      <Spots class="wanted" count={only}/>
    } else {
      <div class="blank"></div>
    }
    if @need is some(need) and need != :anything { <NeedTag need={need} count={@count}/> }
  </li>
}

view Spots(count: Pips, ...svg) {
  <svg viewBox="-0.5 -0.5 1 1" role="img" aria-label={count.with_noun("pip", "pips")} ...>
    for at, spot in pips.spots(count) key at {
      <circle cx={spot.x} cy={spot.y} r={pips.radius(count)} fill={pips.color(count)}/>
    }
  </svg>
}

view NeedTag(need: Need, count: Pips?) {
  live is_met = count.map(it => need.allows(it))

  <span class="need" class.met={@is_met == true} class.unmet={@is_met == false}>
    <small>
      if need is :exactly(_) { "match " } else { "wall " }
    </small>
    {words.allowed_pips(need)}
    if @is_met is some(is_met) {
      <b>
        if is_met { " ✓" } else { " ✗" }
      </b>
    }
  </span>
}
