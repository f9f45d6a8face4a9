import icons { Icon }
import ../game/viewpoint

pub view ViewButtons() {
  <button
    class="icon ghost"
    aria-label="Walk round to the left"
    data-tip="Walk round to the left"
    on.click={viewpoint.walk_round(-1)}
  >
    <Icon name={icons.rotate_cw}/>
  </button>
  <button
    class="icon ghost"
    aria-label="Walk round to the right"
    data-tip="Walk round to the right"
    on.click={viewpoint.walk_round(1)}
  >
    <Icon name={icons.rotate_ccw}/>
  </button>
  <button class="opener" on.click={viewpoint.toggle_open()}>
    if viewpoint.is_open {
      <Icon name={icons.shrink}/>"Close up"
    } else {
      <Icon name={icons.expand}/>"Explode"
    }
  </button>
}
