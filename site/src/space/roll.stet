// Rolls are named for how they look on the screen, whichever wall the player is facing.
import math { pi }
import ../rules/side { Side }
import ./camera { Angle }

pub table Roll | label: Str    | key_cap: Str {
  up           | "Roll up"     | "↑"
  down         | "Roll down"   | "↓"
  left         | "Roll left"   | "←"
  right        | "Roll right"  | "→"
  twist_left   | "Twist left"  | "Q"
  twist_right  | "Twist right" | "E"
}

// The wall that's most nearly square to the viewer.
pub fn front_at(angle: Angle) -> Side {
  quarter_turns = (angle.yaw / (pi / 2.0)).round().to_int_clamped()
  [Side.south, Side.east, Side.north, Side.west][quarter_turns.floor_mod(4)]
}

// The usual three-quarter view of a wall. The top and the bottom are seen from `from`'s side.
pub fn angle_facing(wall: Side, from: Angle) -> Angle {
  usual = Angle {}
  match wall {
    :top => return Angle { ..from, pitch: 1.1 }
    :bottom => return Angle { ..from, pitch: -0.8 }
    else => {}
  }

  // Of the yaws that face the wall, this is the one that's the shortest walk away.
  yaw = F64(wall.x).atan2(F64(wall.z)) + usual.yaw
  Angle { yaw: yaw + ((from.yaw - yaw) / (2.0 * pi)).round() * 2.0 * pi, pitch: usual.pitch }
}

pub fn right_of(front: Side) -> Side { front.turned(:top) }

pub fn left_of(front: Side) -> Side { front.turned(:bottom) }

// The side from which this roll looks counterclockwise.
pub fn Roll.axis(self, front: Side) -> Side {
  match self {
    :up => left_of(front)
    :down => right_of(front)
    :left => :bottom
    :right => :top
    :twist_left => front
    :twist_right => front.opposite()
  }
}

// The roll that a swipe of so many pixels asks for, once it has gone far enough.
pub fn roll_for_swipe(across: F64, down: F64) -> Roll? {
  if max(across.abs(), down.abs()) < 30.0 { return none }
  if across.abs() > down.abs() {
    return if across > 0.0 { :right } else { :left }
  }

  if down > 0.0 { :down } else { :up }
}
