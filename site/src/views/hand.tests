import test_tabs { BrowserTab, css, open_tab, role, wait }
import ../driver { face_point, is_painted, needs, net, state_of, tray }

with test_tabs

// The first level's loose die starts with 1 on top, 4 below, 1 north, 8 south, 0 east and 7 west.

test "each button rolls the die its own way" {
  tab = open_tab("/")
  expect tab.is_disabled("Roll up")
  tab.click("Die 2")
  for (button, faces) in [
    ("Roll up", [8, 1, 1, 4, 0, 7]),
    ("Roll down", [1, 8, 4, 1, 0, 7]),
    ("Roll left", [1, 4, 7, 0, 1, 8]),
    ("Roll right", [1, 4, 0, 7, 8, 1]),
    ("Twist left", [0, 7, 1, 8, 4, 1]),
    ("Twist right", [7, 0, 1, 8, 1, 4]),
  ] {
    tab.click(button)
    expect net(tab) == faces
    tab.click("Undo")
  }
}

test "after walking round, the rolls and the net follow the wall that's in front" {
  tab = open_tab("/")
  tab.click("Die 2")
  tab.click("Walk round to the right")
  expect tab.texts(css(".net .name")) == ["Top", "South", "East", "North", "West", "Bottom"]
  tab.click("Roll up")
  expect net(tab) == [0, 7, 1, 8, 4, 1]
}

test "one swipe is one roll, however long it is" {
  tab = open_tab("/")
  tab.click("Die 2")
  die = role(:img, "The chosen die")
  tab.finger_down(die, 80.0, 140.0)
  tab.finger_move(die, 85.0, -60.0)
  tab.finger_up()
  tab.hover(die)
  expect net(tab) == [8, 1, 1, 4, 0, 7]
}

test "the net says what a slot needs, and which faces give it" {
  tab = open_tab("/")
  tab.click("Layer 2, B2")
  expect needs(tab) == ["wall 8", "match 1", "match 7", "wall 0", "wall 1", "match 4"]
  expect tab.count(css(".face-north .wanted circle")) == 7
  tab.click("Die 2")
  tab.click("Roll up")
  expect needs(tab) == ["wall 8 ✓", "match 1 ✓", "match 7 ✗", "wall 0 ✗", "wall 1 ✗", "match 4 ✗"]
}

test "a die in the hand is compared with the slot that's pointed at" {
  tab = open_tab("/")
  tab.click("Die 2")
  expect needs(tab).all(need => need.is_empty())
  tab.hover("Layer 2, B2")
  expect needs(tab)[0] == "wall 8 ✗"
}

test "a die is drawn as it's rolled in the block, and can be taken out again" {
  tab = open_tab("/")
  tab.click("Die 2")
  expect tab.is_disabled("Take out")
  tab.click("Layer 2, B2")
  tab.click("Twist right")
  wait(2s)
  expect is_painted(tab, face_point(tab, :corner, 7, :top), (212, 42, 147))
  tab.click("Take out")
  expect state_of(tab, "Layer 2, B2") == "vacant" and tray(tab).size == 1
  expect net(tab) == [7, 0, 1, 8, 1, 4]
}

test "a given die can be read, but not rolled or taken out" {
  tab = open_tab("/")
  tab.click("Layer 1, A1")
  expect net(tab) == [0, 8, 1, 1, 9, 2]
  expect tab.is_disabled("Roll up") and tab.is_disabled("Take out")
}

// The color in the middle of the top face of a die that's drawn by itself.
fn top_pip(tab: BrowserTab, canvas: Str) -> (Int, Int, Int) {
  box = tab.bounding_box(canvas)
  color = tab.color_at(canvas, box.width * 0.5, box.height * 0.245)
  (color.r, color.g, color.b)
}

test "the tray and the hand both draw the chosen die as it's rolled" {
  tab = open_tab("/")
  canvases = [css(".tray canvas"), role(:img, "The chosen die")]
  tab.click("Die 2")
  expect canvases.all(canvas => top_pip(tab, canvas) == (211, 32, 47))
  tab.click("Twist right")
  wait(1s)
  expect canvases.all(canvas => top_pip(tab, canvas) == (212, 42, 147))
}
