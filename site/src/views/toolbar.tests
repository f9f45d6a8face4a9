import test_tabs { css, open_tab }
import ../driver { click_all, net, state_of, status, tray }

with test_tabs

test "Undo takes back a roll and then the placing, and Redo brings them back" {
  tab = open_tab("/")
  expect ["Undo", "Redo", "Start over"].all(tool => tab.is_disabled(tool))
  click_all(tab, ["Die 2", "Layer 2, B2", "Roll up", "Undo"])
  expect net(tab) == [1, 4, 1, 8, 0, 7] and tray(tab).is_empty()
  tab.click("Undo")
  expect tray(tab).size == 1 and tab.is_disabled("Undo")
  click_all(tab, ["Redo", "Redo"])
  expect net(tab) == [8, 1, 1, 4, 0, 7] and tab.is_disabled("Redo")
  tab.click("Start over")
  expect state_of(tab, "Layer 2, B2") == "vacant"
}

test "a hint turns a die that's the wrong way round" {
  tab = open_tab("/")
  click_all(tab, ["Die 2", "Layer 2, B2", "Hint"])
  expect status(tab) == ["Every face agrees, and every wall shows its total."]
  expect tab.is_disabled("Hint")
}

test "the sound stays off once it's turned off" {
  tab = open_tab("/")
  expect tab.attribute("Sound", "aria-pressed") == "true"
  tab.click("Sound")
  tab.reload()
  expect tab.attribute("Sound", "aria-pressed") == "false"
}

test "New dice asks before it throws away a die that has been rolled in the hand" {
  tab = open_tab("/")
  click_all(tab, ["Die 2", "Roll up", "New dice"])
  expect tab.is_visible("Give up these dice?")
  tab.click("Cancel")
  expect net(tab) == [8, 1, 1, 4, 0, 7]
}

test "New dice says which deal is being left" {
  tab = open_tab("/")
  click_all(tab, ["New dice", "New dice", "Layer 2, B2"])
  tab.click(css(".tray button"))
  tab.click("New dice")
  expect tab.is_visible("You'll leave deal 3, and its moves will be lost.")
}
