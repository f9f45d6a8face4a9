import ./orientation { orientations }

// It has 1 on top, 6 below, 5 to the north, 2 to the south, 3 to the east and 4 to the west.
const ordinary = Die { faces: [1, 6, 5, 2, 3, 4] }

fn shown(die: Die, pose: Orientation) -> List<Pips> { Side.all.map(side => die.shows(pose, side)) }

test "a die that's tipped to the north brings its south face to the top" {
  expect shown(ordinary, upright.rolled(:west)) == [2, 5, 1, 6, 3, 4]
}

test "a die that's spun counterclockwise brings its south face to the east" {
  expect shown(ordinary, upright.rolled(:top)) == [1, 6, 3, 4, 2, 5]
}

test "three rolls are enough to reach any orientation" {
  var reached = Set.of([upright])
  for _ in 0..3 {
    for pose in copy reached {
      for axis in Side.all { reached.add(pose.rolled(axis)) }
    }
  }

  expect reached.size == 24 and orientations.all(pose => reached.has(pose))
}

test "no rolling turns a die into its mirror image" (axes: List<Side>) {
  var pose = upright
  for axis in axes { pose = pose.rolled(axis) }
  expect shown(ordinary, pose) != [1, 6, 5, 2, 4, 3]
}

test "dice are alike if they have the same numbers, each as often" {
  expect ordinary.is_like(Die { faces: [6, 5, 4, 3, 2, 1] })
  expect not ordinary.is_like(Die { faces: [1, 6, 5, 2, 3, 3] })
  expect not Die { faces: [1, 1, 1, 1, 2, 2] }.is_like(Die { faces: [1, 1, 2, 2, 2, 2] })
}
