import test_tabs { BoundingBox, css }
import ../driver {
  click_all, description_of, go_to, marks_on, open_level, set_die, set_foot_rightly,
}
import ../puzzles/levels { Level }

with test_tabs

fn middle(box: BoundingBox) -> (F64, F64) { (box.x + box.width / 2.0, box.y + box.height / 2.0) }

test "each slot of the map is under its letter, and level with its row's number" {
  set_time_limit(2m)
  tab = open_level(:corner)
  tab.resize(each(1280, 360), 740)
  for level in [Level.stairs, :podium, :ziggurat, :viaduct, :monolith] {
    go_to(tab, level)
    (letters, numbers) = (css(".letters span"), css(".row-numbers span"))
    (columns, rows) = (tab.bounding_boxes(letters), tab.bounding_boxes(numbers))
    (column_names, row_names) = (tab.texts(letters), tab.texts(numbers))
    for slot in Shape(level.plan).slots() {
      (x, y) = middle(tab.bounding_box(css("#slot-{slot}")))
      column = columns.find_where(it => middle(it).0.is_near(x, 1.0)) else panic("no letter")
      row = rows.find_where(it => middle(it).1.is_near(y, 1.0)) else panic("no number")
      expect tab.name_of(css("#slot-{slot}")).ends_with(", {column_names[column]}{row_names[row]}")
    }
  }
}

test "an empty slot shows how many ways fit it, if they're few" {
  tab = open_level(:stairs)
  expect ["Layer 1, A1", "Layer 2, B1", "Layer 2, A1", "Layer 3, A1"].map(it => marks_on(tab, it).0)
    == ["2", "2", "", ""]
  expect description_of(tab, "Layer 1, A1") == "vacant, 2 ways left"
  expect description_of(tab, "Layer 2, A1") == "vacant"
}

test "a guess keeps its number beside whatever else its slot comes to show" {
  tab = open_level(:stairs)
  click_all(tab, ["Die 6", "Layer 1, A1", "Guess", "Take out"])
  expect marks_on(tab, "Layer 1, A1") == ("2", "1")
  expect description_of(tab, "Layer 1, A1") == "vacant, 2 ways left, guess 1"
  click_all(tab, ["Layer 2, A1", "Guess"])
  expect driver.state_of(tab, "Layer 1, A1") == "hopeless"
    and marks_on(tab, "Layer 1, A1") == ("", "1")
  expect marks_on(tab, "Layer 2, A1") == ("", "2")
}

test "crossing out a way that doesn't fit takes nothing from the count" {
  tab = open_level(:stairs)
  set_foot_rightly(tab)
  set_die(tab, 5, "Layer 2, B1", [0, 1, 6, 1, 5, 8])
  click_all(tab, ["Guess", "Layer 1, A1", "Take out", "Roll up", "Back out"])
  expect marks_on(tab, "Layer 2, B1") == ("1", "")
  expect tab.is_visible("Die 5") and not tab.is_visible("Die 4")
  tab.click("Layer 1, A1")
  expect driver.net(tab) == driver.right_way
}
