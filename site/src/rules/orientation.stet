// The ways in which a die can lie.
import ./side { Side }

// A die's faces are named for where they point when it's upright. An orientation says which face
// now points up and which points south. The other four follow from those, so there's no way to
// write down a mirror image.
pub data Orientation { top: Side, south: Side } where top.is_next_to(south)

pub const upright = Orientation { top: :top, south: :south }

pub const orientations: List<Orientation> = list_orientations()

fn list_orientations() -> List<Orientation> {
  var found = List<Orientation>()
  for top in Side.all {
    for south in Side.all {
      if top.is_next_to(south) { found.push(Orientation { top, south }) }
    }
  }

  found
}

// The face of the die that points toward `side`.
pub fn Orientation.face_toward(self, side: Side) -> Side {
  match side {
    :top => @top
    :bottom => @top.opposite()
    :south => @south
    :north => @south.opposite()
    :east => @south.turned(@top)
    :west => @south.turned(@top).opposite()
  }
}

// The die after a quarter turn that's counterclockwise as seen from `axis`.
pub fn Orientation.rolled(self, axis: Side) -> Orientation {
  // Every face is carried round with the turn.
  claim every side: Side { result.face_toward(side.turned(axis)) == @face_toward(side) }

  back = axis.opposite()
  Orientation {
    top: @face_toward(Side.top.turned(back)),
    south: @face_toward(Side.south.turned(back)),
  }
}

// The volume that three directions span. It's 1 if they're right-handed, and -1 in a mirror.
spec fn handedness(a: Side, b: Side, c: Side) -> Int {
  a.x * (b.y * c.z - b.z * c.y) - a.y * (b.x * c.z - b.z * c.x) + a.z * (b.x * c.y - b.y * c.x)
}

pub proof fn is_never_mirrored(pose: Orientation) {
  claim handedness(pose.face_toward(:east), pose.face_toward(:top), pose.face_toward(:south)) == 1
  claim every side: Side {
    pose.face_toward(side.opposite()) == pose.face_toward(side).opposite()
  }
}

pub proof fn lists_all_twenty_four(pose: Orientation) {
  claim orientations.has(pose)
  claim orientations.size == 24
  claim every later in 0..24 {
    every earlier in 0..later { orientations[earlier] != orientations[later] }
  }
}
