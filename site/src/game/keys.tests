import test_tabs { css, open_tab, role }
import ../driver { click_all, go_to, net, state_of, tray }

with test_tabs

test "the keys roll a die, take it out, undo, and finish the block" {
  tab = open_tab("/")
  click_all(tab, ["Die 2", "Layer 2, B2"])
  for key in ["down", "right", "q"] { tab.press(key) }
  expect net(tab) == [1, 4, 0, 7, 8, 1]
  tab.press("backspace")
  expect state_of(tab, "Layer 2, B2") == "vacant"
  for _ in 0..4 { tab.press("ctrl+z") }
  expect net(tab) == [1, 4, 1, 8, 0, 7]
  for key in ["up", "left", "left"] { tab.press(key) }
  expect tab.is_visible("Corner built") and tab.is_focused("Next: Step")
}

test "holding the key for a hint gives just one" {
  tab = open_tab("/")
  go_to(tab, :slab)
  tab.key_down("h")
  tab.key_repeat("h")
  tab.key_up("h")
  expect tray(tab).size == 2
}

test "keys don't reach the game while the help is open" {
  tab = open_tab("/")
  click_all(tab, ["Die 2", "Help"])
  expect tab.has_text(css("dl"), "Twist left")
  for key in ["up", "h", "escape"] { tab.press(key) }
  expect not tab.is_visible(role(:dialog)) and net(tab) == [1, 4, 1, 8, 0, 7]
}

test "the keys redo a move, explode the block and walk round it" {
  tab = open_tab("/")
  tab.click("Die 2")
  for key in ["up", "ctrl+z", "ctrl+shift+z", "x"] { tab.press(key) }
  expect net(tab) == [8, 1, 1, 4, 0, 7] and tab.is_visible("Close up")
  for (key, wall) in [("d", "East"), ("a", "South"), ("a", "West")] {
    tab.press(key)
    expect driver.front(tab) == wall
  }
}

test "someone with only a keyboard can find out what the stars mean" {
  tab = open_tab("/")
  tab.press_in("Help", "enter")
  expect tab.has_text(role(:dialog), "without a hint earns a gold star")
}
