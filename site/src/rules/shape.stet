// The form of a block: which cells it fills, and which of those touch.
import ./side { Side }

pub type Coordinate = Int where 0 <= it < 8

pub data Cell { x: Coordinate, y: Coordinate, z: Coordinate }

// Whether `other` is one step from this cell, toward `side`.
pub fn Cell.touches(self, side: Side, other: Cell) -> Bool {
  other.x == @x + side.x and other.y == @y + side.y and other.z == @z + side.z
}

// A slot is a position in `cells`.
pub type Shape { pub readonly cells: List<Cell> }
  claim are_distinct(@cells)

fn are_distinct(cells: [Cell]) -> Bool {
  claim result == every a in 0..cells.size {
    every b in 0..a { cells[a] != cells[b] }
  }

  for at, cell in cells {
    if cells[..at].has(cell) { return false }
  }

  true
}

// Reads a plan such as "##/#. #./..". Its layers go from the ground up, with spaces between them,
// and a layer's rows go from north to south, with slashes between them. Each # is a cell.
pub fn Shape.new(plan: Str) -> Shape {
  var cells = List<Cell>()
  for y, layer in plan.words().list() {
    for z, row in layer.split('/').list() {
      for x, mark in row.bytes {
        if mark == '#' { cells.push(Cell { x, y, z }) }
      }
    }
  }

  if not are_distinct(cells) { panic("a plan has only one mark for each cell") }
  Shape { cells }
}

pub fn Shape.size(self) -> Size { @cells.size }

pub fn Shape.slots(self) -> List<Int> {
  claim result == range_list(0, @size())

  List.filled_by(@size(), slot => slot)
}

// The slot that touches this one on `side`. If there's none, that face is part of a wall, even if
// it looks at another part of the block, as the inside of an arch does.
pub fn Shape.neighbor(self, slot: Int, side: Side) -> Int? {
  require 0 <= slot < @size()
  claim if result is some(other) { 0 <= other < @size() }
  claim every other in 0..@size() {
    (result == other) == @cells[slot].touches(side, @cells[other])
  }

  here = @cells[slot]
  @cells.find_where(cell => here.touches(side, cell))
}

pub fn Shape.is_exposed(self, slot: Int, side: Side) -> Bool {
  require 0 <= slot < @size()

  @neighbor(slot, side) is none
}
