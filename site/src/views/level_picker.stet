// The dialog in which a level is chosen.
import browser
import icons { Icon }
import widgets/dialog
import ../game/game
import ../game/navigation
import ../paint/pen { fresh_pen }
import ../paint/thumbnail { paint_thumbnail }
import ../puzzles/levels { Level }
import ../rules/shape { Shape }
import ../saving/medal { Medal }
import ../space/vector { Point }

pub view LevelPicker(on.close) {
  live built = Level.all.count(level => game.progress.record(level).medal != :unearned)

  <dialog.Dialog class="picker" aria-label="Levels" on.close={on.close()}>
    <header>
      <h2>"Choose a block"</h2>
      <p>"{@built} of {Level.all.size} built"</p>
      <button class="icon ghost" aria-label="Close" on.click={on.close()}>
        <Icon name={icons.x}/>
      </button>
    </header>
    <div class="levels">
      for level in Level.all {
        <LevelCard
          level={level}
          on.click={
            navigation.go_to_level(level)
            on.close()
          }
        />
      }
    </div>
  </dialog.Dialog>
}

view LevelCard(level: Level, ...button) {
  live shape = Shape(level.plan)
  live medal = game.progress.record(level).medal

  fn draw(canvas: HTMLCanvasElement) {
    size = Point { x: 150.0, y: 112.0 }
    paint_thumbnail(
      fresh_pen(canvas, size) else return,
      @shape,
      size,
      is_built: @medal != :unearned,
    )
  }

  <button
    class="plain"
    aria-label={level.title}
    aria-description={@medal.label}
    aria-current={level == game.level}
    autofocus={level == game.level}
    ...
  >
    <canvas key={@medal} aria-hidden="true" on.mount={draw(element)}></canvas>
    <strong>"{level.number()}. {level.title}"</strong>
    <small>"Block of {@shape.size()}"</small>
    <span class="badge-place"><MedalMark medal={@medal}/></span>
  </button>
}

pub view MedalMark(medal: Medal) {
  if medal != :unearned {
    <span class="medal {medal.name}" title={medal.label}><Icon name={icons.star}/></span>
  }
}
