import test_tabs { BoundingBox, css }
import ../driver { go_to, open_level }
import ../puzzles/levels { Level }

with test_tabs

fn middle(box: BoundingBox) -> (F64, F64) { (box.x + box.width / 2.0, box.y + box.height / 2.0) }

test "each slot of the map is under its letter, and level with its row's number" {
  set_time_limit(2m)
  tab = open_level(:corner)
  tab.resize(each(1280, 360), 740)
  for level in [Level.stairs, :podium, :ziggurat, :viaduct, :monolith] {
    go_to(tab, level)
    (letters, numbers) = (css(".letters span"), css(".row-numbers span"))
    (columns, rows) = (tab.bounding_boxes(letters), tab.bounding_boxes(numbers))
    (column_names, row_names) = (tab.texts(letters), tab.texts(numbers))
    for slot in Shape(level.plan).slots() {
      (x, y) = middle(tab.bounding_box(css("#slot-{slot}")))
      column = columns.find_where(it => middle(it).0.is_near(x, 1.0)) else panic("no letter")
      row = rows.find_where(it => middle(it).1.is_near(y, 1.0)) else panic("no number")
      expect tab.name_of(css("#slot-{slot}")).ends_with(", {column_names[column]}{row_names[row]}")
    }
  }
}
