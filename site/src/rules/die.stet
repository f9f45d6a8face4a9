import ./orientation { Orientation }
import ./side { Side }

pub const most_pips = 9

pub type Pips = Int where 0 <= it <= most_pips

// The pips on each face, in the order of `Side.all`.
pub data Die { faces: [Pips; 6] }

// The pips that point toward `side` when the die lies as `pose` says.
pub fn Die.shows(self, pose: Orientation, side: Side) -> Pips {
  @faces[Int(pose.face_toward(side))]
}

// Whether two dice have the same six numbers, however those are arranged.
pub fn Die.is_like(self, other: Die) -> Bool {
  @faces.all(pips => @faces.count(it => it == pips) == other.faces.count(it => it == pips))
}
