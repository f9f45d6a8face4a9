// How the player is looking at the block, and the animation that follows the game.
import math { pi }
import ../rules/side { Side }
import ../space/camera { Angle }
import ../space/motion { Motion }
import ../space/roll { Roll, angle_facing, front_at }
import ./game

pub var angle = Angle {}
pub var is_open = false

// The wall whose faces are picked out.
pub var lit_wall: Side? = none

// What's drawn now, which may still be on its way to the goal.
pub var shown = Motion.arriving(game.board, Angle {})

pub live front = front_at(@angle)

live goal = Motion.at_rest(game.board, @angle, @is_open)

task animate {
  run while @shown != @goal

  var last_frame = await Window.next_frame()
  loop {
    now = await Window.next_frame()
    if Window.matches_media("(prefers-reduced-motion: reduce)") { @shown = @goal }

    // A hidden tab gets no frames, so a long gap counts as a short one.
    @shown.advance(@goal, min(now - last_frame, 100.0) / 1000.0)
    last_frame = now
  }
}

task celebrate {
  restart on game.wins

  if game.wins == 0 { return }
  @is_open = false
  @shown.cheer = 1.0
}

// A new puzzle has other dice, so the view and the animation start afresh.
pub fn reset() {
  @angle = Angle {}
  @is_open = false
  @shown = Motion.arriving(game.board, @angle)
}

pub fn toggle_open() { @is_open = not @is_open }

pub fn light(wall: Side?) { @lit_wall = wall }

pub fn face(wall: Side) { @angle = angle_facing(wall, @angle) }

// The block follows a drag at once, from wherever it had got to.
pub fn drag_by(across: F64, down: F64) {
  @angle = @shown.angle.turned(-across / 130.0, down / 130.0)
  @shown.angle = @angle
}

pub fn walk_round(quarter_turns: Int) { @angle = @angle.turned(F64(quarter_turns) * pi / 2.0, 0.0) }

// Rolls the chosen die the way that it looks from here.
pub fn roll_die(way: Roll) { game.roll(way.axis(@front)) }
