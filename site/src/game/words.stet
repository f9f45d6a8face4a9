// What the page calls things.
import ../rules/board { Board }
import ../rules/die { most_pips }
import ../rules/fit { Need }
import ../rules/shape { Shape }
import ../rules/side { Side }

pub fn die_name(die: Int) -> Text { "Die {die + 1}" }

pub fn column_letter(x: Int) -> Text { "{Char(u8('A' + x))}" }

// A slot is named as on a map, by its layer and then its column and row, as in "Layer 2, B1".
pub fn slot_name(shape: Shape, slot: Int) -> Text {
  cell = shape.cells[slot]
  "Layer {cell.y + 1}, {column_letter(cell.x)}{cell.z + 1}"
}

pub fn faces_of(board: Board, die: Int) -> Text {
  Side.all.map(side => "{side.name} {board.die_shows(die, side)}").join(", ")
}

// The numbers that a face could have, as in "4", "0–5" or "none".
pub fn allowed_pips(need: Need) -> Text {
  allowed = need.choices()
  (some(least), some(most)) = (allowed.first(), allowed.last()) else return "none"
  if allowed.size > most_pips { return "any" }
  if least == most { "{least}" } else { "{least}–{most}" }
}

expect allowed_pips(:exactly(4)) == "4"
expect allowed_pips(:between(least: -4, most: 5)) == "0–5"
expect allowed_pips(:between(least: -4, most: 9)) == "any"
expect allowed_pips(:between(least: 9, most: 18)) == "9"
expect allowed_pips(:between(least: -10, most: -1)) == "none"
