// Everything on the canvas that glides to where it should be.
import math { pi }
import ../rules/board { Board }
import ./camera { Angle }
import ./rotation { Rotation }

pub data Motion {
  angle: Angle,
  openness: F64,  // This is 0 for a solid block, and 1 for the exploded view.
  dice: List<DieMotion>,
  cheer: F64 = 0.0,  // This runs down from 1 while a finished block takes its bow.
}

// `landing` is 0 for a die in the tray, and rises to 1 as the die drops into its slot. Below 0,
// the die is waiting for its turn to drop.
pub data DieMotion { rotation: Rotation, landing: F64 }

const landing_seconds = 0.24
const cheer_seconds = 1.9

pub fn Motion.at_rest(board: Board, angle: Angle, is_open: Bool) -> Motion {
  Motion {
    angle,
    openness: if is_open { 1.0 } else { 0.0 },
    dice: List.filled_by(board.size(), die => DieMotion {
      rotation: Rotation.of(board.poses[die]),
      landing: if board.slot_of(die) is none { 0.0 } else { 1.0 },
    }),
  }
}

// A board whose dice are about to drop in, one after another.
pub fn Motion.arriving(board: Board, angle: Angle) -> Motion {
  var motion = Motion.at_rest(board, angle, false)
  for slot, occupant in board.occupants {
    if occupant is some(die) {
      motion.dice[die].landing = -2.5 * F64(slot) / F64(board.size())
    }
  }

  motion
}

pub fn Motion.advance(edit self, goal: Motion, seconds: F64) {
  require goal.dice.size == @dice.size

  share = 1.0 - (-11.0 * seconds).exp()
  @angle.yaw = eased(@angle.yaw, goal.angle.yaw, share)
  @angle.pitch = eased(@angle.pitch, goal.angle.pitch, share)
  @openness = eased(@openness, goal.openness, share)
  @cheer = max(@cheer - seconds / cheer_seconds, 0.0)
  for at, wanted in goal.dice {
    edit die = @dice[at]
    die.rotation = die.rotation.eased(wanted.rotation, min(1.3 * share, 1.0))
    die.landing = min(die.landing + seconds / landing_seconds, wanted.landing)
  }
}

fn eased(now: F64, goal: F64, share: F64) -> F64 {
  if now.is_near(goal, 0.001) { goal } else { now + (goal - now) * share }
}

// The distance from the middle of one die to the middle of the next.
pub fn Motion.spacing(self) -> F64 { 1.0 + 0.95 * @openness }

// A finished block spins once, to show all of its walls.
pub fn Motion.spun_angle(self) -> Angle { @angle.turned(pi * (1.0 - (pi * @cheer).cos()), 0.0) }
