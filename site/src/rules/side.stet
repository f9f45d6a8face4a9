// The six directions in space, which name both the walls of the block and the faces of a die.
// The axes are right-handed: x runs east, y runs up and z runs south.
pub table Side | label: Str | x: Int | y: Int | z: Int {
  top          | "Top"      | 0      | 1      | 0
  bottom       | "Bottom"   | 0      | -1     | 0
  north        | "North"    | 0      | 0      | -1
  south        | "South"    | 0      | 0      | 1
  east         | "East"     | 1      | 0      | 0
  west         | "West"     | -1     | 0      | 0
}

pub fn Side.opposite(self) -> Side {
  claim result.x == -@x and result.y == -@y and result.z == -@z

  match self {
    :top => :bottom
    :bottom => :top
    :north => :south
    :south => :north
    :east => :west
    :west => :east
  }
}

pub fn Side.is_next_to(self, other: Side) -> Bool { other != self and other != @opposite() }

// Where this side ends up after a quarter turn that's counterclockwise as seen from `axis`.
pub fn Side.turned(self, axis: Side) -> Side {
  claim if not @is_next_to(axis) { result == self }

  // For the four sides that move, that's the cross product of the axis and the side.
  claim if @is_next_to(axis) {
    result.x == axis.y * @z - axis.z * @y
      and result.y == axis.z * @x - axis.x * @z
      and result.z == axis.x * @y - axis.y * @x
  }

  turned_around(axis, self)
}

table turned_around(axis: Side, side: Side) -> Side {
  :top    | :south  => :east
  :top    | :east   => :north
  :top    | :north  => :west
  :top    | :west   => :south
  :bottom | :south  => :west
  :bottom | :west   => :north
  :bottom | :north  => :east
  :bottom | :east   => :south
  :south  | :east   => :top
  :south  | :top    => :west
  :south  | :west   => :bottom
  :south  | :bottom => :east
  :north  | :east   => :bottom
  :north  | :bottom => :west
  :north  | :west   => :top
  :north  | :top    => :east
  :east   | :top    => :south
  :east   | :south  => :bottom
  :east   | :bottom => :north
  :east   | :north  => :top
  :west   | :top    => :north
  :west   | :north  => :bottom
  :west   | :bottom => :south
  :west   | :south  => :top
  _       | _       => side
}
