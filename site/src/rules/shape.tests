test "a plan is read from the ground up, and from north to south" {
  expect Shape("##/#. .#/..").cells == [
    Cell { x: 0, y: 0, z: 0 },
    Cell { x: 1, y: 0, z: 0 },
    Cell { x: 0, y: 0, z: 1 },
    Cell { x: 1, y: 1, z: 0 },
  ]
}

test "slots touch only across a face" {
  shape = Shape("##/#. .#/..")
  expect Side.all.map(side => shape.neighbor(0, side)) == [none, none, none, 2, 1, none]
  expect Side.all.map(side => shape.neighbor(3, side)) == [none, 1, none, none, none, none]
}

test "the inside of an arch is exposed" {
  arch = Shape("#.# ###")
  exposed = Side.all.map(side => arch.slots().filter(slot => arch.is_exposed(slot, side)))
  expect exposed[Int(Side.bottom)] == [0, 1, 3]
  expect exposed[Int(Side.east)] == [0, 1, 4]
  expect exposed[Int(Side.top)] == [2, 3, 4]
}
