import test_tabs { open_tab }
import ../driver { click_all, face_point, go_to, is_painted, state_of, status }
import ../space/vector { Point }

with test_tabs

test "while nothing is wrong, the advice says what to do next" {
  tab = driver.open_level(:step)
  expect status(tab) == ["Make touching faces match, and each wall add up. Choose a die or a slot."]
  tab.click("Layer 1, A1")
  expect status(tab) == ["The gray dice were given, and can't be moved."]
  tab.click("Die 3")
  expect status(tab) == ["Now choose a slot for it. You can roll it before or after."]
  tab.click("Roll up")
  tab.press("escape")
  expect status(tab) == ["Choose a die from the tray, or an empty slot to see what it needs."]
}

test "a slot is called hopeless once its die is used elsewhere, and not after that's undone" {
  tab = open_tab("/")
  go_to(tab, :step)
  expect state_of(tab, "Layer 2, A1") == "vacant"

  // Only this die has the blank face that the slot on top needs.
  click_all(tab, ["Die 3", "Layer 1, B1"])
  expect state_of(tab, "Layer 2, A1") == "hopeless"
  expect status(tab).has("Layer 2, A1 is hopeless: no remaining die fits in any way.")
  tab.click("Take out")
  expect state_of(tab, "Layer 2, A1") == "vacant" and status(tab).size == 1
}

test "a hopeless slot has a warning sign on the canvas" {
  tab = open_tab("/")
  go_to(tab, :step)
  middle = (face_point(tab, :step, 2, :top) + face_point(tab, :step, 2, :bottom)) / 2.0
  beside_mark = middle + Point { x: 12.0, y: 10.0 }
  orange = (255, 159, 56)
  expect not is_painted(tab, beside_mark, orange)
  click_all(tab, ["Die 3", "Layer 1, B1"])
  expect is_painted(tab, beside_mark, orange)
}

test "a hint says what it did, until the player goes on" {
  tab = open_tab("/")
  go_to(tab, :step)
  click_all(tab, ["Die 3", "Layer 1, B1", "Hint"])
  expect status(tab) == ["That die belongs in another slot, so it's back in your hand."]
  expect tab.attribute("Die 3", "aria-pressed") == "true"
  click_all(tab, ["Layer 2, A1", "Hint"])
  expect status(tab) == ["That was the right die for the slot, and now it's the right way round."]
  tab.click("Layer 1, B1")
  expect status(tab) == ["Just one die fits here, in just one way. Which is it?"]
}
