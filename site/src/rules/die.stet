import ./orientation { Orientation, upright }
import ./side { Side }

pub const most_pips = 9

pub type Pips = Int where 0 <= it <= most_pips

// The pips on each face, in the order of `Side.all`.
pub data Die { faces: [Pips; 6] }

// The pips that point toward `side` when the die lies as `pose` says.
pub fn Die.shows(self, pose: Orientation, side: Side) -> Pips {
  @faces[Int(pose.face_toward(side))]
}

fn Die.faces_with(self, pips: Pips) -> Int { @faces.count(it => it == pips) }

// Whether two dice have the same six numbers, however those are arranged.
pub fn Die.is_like(self, other: Die) -> Bool {
  @faces.all(pips => @faces_with(pips) == other.faces_with(pips))
}

// Dice that could be rolled to look the same always count as alike.
pub proof fn twins_are_alike(die: Die, twin: Die, pose: Orientation) {
  require every side: Side { twin.shows(upright, side) == die.shows(pose, side) }
  claim die.is_like(twin) and twin.is_like(die)

  prove every pips: Pips { die.faces_with(pips) == twin.faces_with(pips) } by {
    shows_each_face(die, pose, pips)
    shows_each_face(twin, upright, pips)
  }
}

proof fn shows_each_face(die: Die, pose: Orientation, pips: Pips) {
  claim die.faces_with(pips)
    == tally(die.shows(pose, :top), pips)
      + tally(die.shows(pose, :bottom), pips)
      + tally(die.shows(pose, :north), pips)
      + tally(die.shows(pose, :south), pips)
      + tally(die.shows(pose, :east), pips)
      + tally(die.shows(pose, :west), pips)

  prove die.faces_with(pips)
    == tally(die.faces[0], pips)
      + tally(die.faces[1], pips)
      + tally(die.faces[2], pips)
      + tally(die.faces[3], pips)
      + tally(die.faces[4], pips)
      + tally(die.faces[5], pips)
}

spec fn tally(shown: Int, pips: Int) -> Int {
  if shown == pips { 1 } else { 0 }
}
