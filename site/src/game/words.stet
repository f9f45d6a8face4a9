// What the page calls things.
import ../rules/board { Board }
import ../rules/shape { Shape }
import ../rules/side { Side }

pub fn die_name(die: Int) -> Text { "Die {die + 1}" }

// A slot is named as on a map, by its layer and then its column and row, as in "Layer 2, B1".
pub fn slot_name(shape: Shape, slot: Int) -> Text {
  cell = shape.cells[slot]
  "Layer {cell.y + 1}, {Char(u8('A' + cell.x))}{cell.z + 1}"
}

pub fn faces_of(board: Board, die: Int) -> Text {
  Side.all.map(side => "{side.name} {board.die_shows(die, side)}").join(", ")
}
