// Each wall's total so far, beside the one that it has to show.
import ../game/game
import ../game/viewpoint
import ../rules/judge { Wall }

pub view Walls() {
  <div class="walls" role="group" aria-label="Wall totals">
    for wall in game.walls key wall.side { <WallButton wall={wall}/> }
  </div>
}

view WallButton(wall: Wall) {
  live percent = if wall.total >= wall.target { 100 } else { 100 * wall.total / wall.target }

  <button
    class="plain wall-{wall.side.name} {wall.standing().name}"
    data-tip="Look at the {wall.side.name} wall"
    on.click={viewpoint.face(wall.side)}
    on.pointerenter={viewpoint.light(wall.side)}
    on.pointerleave={viewpoint.light(none)}
    on.focus={viewpoint.light(wall.side)}
    on.blur={viewpoint.light(none)}
  >
    <span class="name">{wall.side.label}</span>
    <span class="sum"><b>{wall.total}</b>" / {wall.target}"</span>
    <span class="remark">{remark(wall)}</span>
    <span class="bar" style.width="{@percent}%"></span>
  </button>
}

fn remark(wall: Wall) -> Text {
  match wall.standing() {
    :met => "✓ done"
    :over => "{wall.total - wall.target} over"
    :short if wall.gaps == 0 => "{wall.target - wall.total} short"
    :short => "out of reach"
    :unfinished => wall.gaps.with_noun("face left", "faces left")
  }
}
