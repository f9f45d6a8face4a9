import test_tabs { BrowserTab, css, open_tab }
import ../driver {
  click_all, deal, faces_in, foot, go_to_deal, marks_on, net, open_level, right_way, set_die,
  set_foot_rightly, targets, tray, verdict,
}
import ../saves { stored_text }

with test_tabs

const refusal = "Enter a whole number from 1 to 999999."

fn stairs_with_a_die_set() -> BrowserTab {
  tab = open_level(:stairs)
  set_foot_rightly(tab)
  tab
}

fn has_dialog(tab: BrowserTab) -> Bool { tab.count(css("dialog[open]")) > 0 }

test "a number gives the same puzzle as New dice does on reaching it" {
  tab = open_level(:stairs)
  expect deal(tab) == "Deal 1" and targets(tab) == [8, 20, 15, 26, 10, 7]
  go_to_deal(tab, "7")
  expect not has_dialog(tab) and deal(tab) == "Deal 7" and targets(tab) == [16, 13, 36, 16, 2, 7]
  expect tray(tab).size == 4 and [2, 3, 5, 6].all(die => tab.is_visible("Die {die}"))

  other = open_tab("/", browser: "other")
  driver.go_to(other, :stairs)
  for _ in 0..6 { other.click("New dice") }
  expect other.texts(css("main")) == tab.texts(css("main"))
    and stored_text(other) == stored_text(tab)

  tab.click("New dice")
  expect deal(tab) == "Deal 8" and targets(tab) == [18, 10, 10, 24, 14, 2]
}

test "Go asks before it gives up a game, and a deal that has been played starts afresh" {
  tab = stairs_with_a_die_set()
  tab.click("Guess")
  before = stored_text(tab)
  go_to_deal(tab, "7")
  expect has_dialog(tab) and tab.is_visible("You'll leave deal 1, and its moves will be lost.")
  tab.click("Cancel")
  for is_open_deal_typed in [false, true] {
    if is_open_deal_typed { go_to_deal(tab, "1") }
    expect not has_dialog(tab) and deal(tab) == "Deal 1" and stored_text(tab) == before
    expect net(tab) == right_way and marks_on(tab, foot) == ("", "1") and tab.is_enabled("Undo")
  }

  go_to_deal(tab, "7")
  tab.click("Go to deal 7")
  expect deal(tab) == "Deal 7" and tab.is_disabled("Undo")
  go_to_deal(tab, "1")
  expect deal(tab) == "Deal 1" and faces_in(tab, "Die 4") == [4, 6, 7, 2, 0, 2]
  expect tab.count(css(".plan .guess")) == 0 and tab.is_disabled("Back out")
}

test "anything but a deal's number is refused, and no key in the box plays the game" {
  tab = stairs_with_a_die_set()
  before = stored_text(tab)
  tab.click("Deal 1")
  expect tab.is_focused("Deal number") and not tab.is_visible(refusal)
  for typed in ["", "0", "1000000", "-3", "2.5", "1e3", "1 2", "4294967297", "gx"] {
    tab.type("Deal number", typed)
    expect not tab.is_visible(refusal)
    tab.press("enter")
    expect tab.is_visible(refusal) and tab.value("Deal number") == typed
  }

  for target in ["Deal number", "Go"] {
    for key in ["backspace", "up", "left", "down", "right", "ctrl+z", "h", "g", "x"] {
      tab.press_in(target, key)
    }
  }

  tab.press_in("Deal number", "escape")
  expect not has_dialog(tab) and deal(tab) == "Deal 1" and stored_text(tab) == before
  expect net(tab) == right_way and tab.attribute(foot, "aria-pressed") == "true"
  expect tab.is_disabled("Back out") and tab.is_visible("Explode")
}

test "spaces and zeros are ignored, and deal 1 follows the last" {
  tab = open_level(:stairs)
  go_to_deal(tab, " 007 ")
  expect deal(tab) == "Deal 7"
  go_to_deal(tab, "999999")
  expect deal(tab) == "Deal 999999" and targets(tab) == [10, 10, 21, 28, 10, 3]
  tab.click("New dice")
  expect deal(tab) == "Deal 1" and targets(tab) == [8, 20, 15, 26, 10, 7]
}

test "Again with new dice goes on from the deal that was chosen" {
  tab = open_tab("/")
  go_to_deal(tab, "40")
  expect targets(tab) == [11, 19, 11, 20, 20, 13]
  set_die(tab, 1, "Layer 2, B2", [2, 3, 1, 6, 5, 4])
  expect tab.is_visible("Corner built")
  tab.click("Again with new dice")
  expect deal(tab) == "Deal 41" and targets(tab) == [18, 15, 24, 12, 14, 19]

  go_to_deal(tab, "999999")
  click_all(tab, ["Hint", "Again with new dice"])
  expect deal(tab) == "Deal 1"
}

test "Cancel forgets what was typed, Enter is Go, and then the keys play the game again" {
  tab = open_tab("/")
  tab.press_in("Deal 1", "enter")
  tab.type("Deal number", "5")
  tab.click("Cancel")
  expect not has_dialog(tab) and tab.is_focused("Deal 1")

  tab.press("enter")
  expect tab.value("Deal number") == ""
  tab.type("Deal number", "5")
  tab.press("enter")
  expect not has_dialog(tab) and tab.is_focused("Deal 5")
  tab.press("h")
  expect tab.is_visible("Corner built")
}

test "Escape declines the question, and the slot stays chosen" {
  tab = stairs_with_a_die_set()
  go_to_deal(tab, "7")
  tab.press("escape")
  expect not has_dialog(tab) and tab.is_focused("Deal 1") and net(tab) == right_way
}

test "neither holding Enter down nor a double click on Go answers the question" {
  tab = stairs_with_a_die_set()
  tab.click("Deal 1")
  tab.type("Deal number", "7")
  if each(true, false) {
    tab.double_click("Go")
  } else {
    tab.key_down("enter")
    tab.key_repeat("enter")
    tab.key_up("enter")
  }

  expect deal(tab) == "Deal 1" and net(tab) == right_way
}

test "Go asks just when New dice does" {
  set_time_limit(2m)
  (moves, asks): (List<Text>, Bool) = each(
    (["Die 2"], false),
    (["Die 2", "Roll up"], true),
    (["Die 2", "Layer 2, B2"], true),
    (["Die 2", "Layer 2, B2", "Guess", "Back out"], true),
    (["Die 2", "Layer 2, B2", "Start over"], false),
    (["Hint"], false),
  )
  tab = open_tab("/")
  click_all(tab, moves)
  if each(true, false) { go_to_deal(tab, "2") } else { tab.click("New dice") }
  expect tab.is_visible("You'll leave deal 1, and its moves will be lost.") == asks
  expect deal(tab) == if asks { "Deal 1" } else { "Deal 2" }
}

test "a deal that's played again has none of its cross-outs, and its hints and the star are kept" {
  tab = open_tab("/")
  click_all(tab, ["Die 2", "Layer 2, B2", "Guess", "Back out"])
  go_to_deal(tab, "2")
  tab.click("Go to deal 2")
  go_to_deal(tab, "1")
  expect ["Undo", "Redo", "Start over"].all(tool => tab.is_disabled(tool))

  tab.click("Hint")
  go_to_deal(tab, "001")
  expect verdict(tab) == "Corner built With 1 hint."
  for typed in ["2", "1"] { go_to_deal(tab, typed) }
  expect stored_text(tab).contains("silver")
  driver.solve_corner(tab)
  expect verdict(tab) == "Corner built With 1 hint."
}

test "the help explains the numbers, on a phone too" {
  tab = open_tab("/")
  tab.resize(360, 640)
  tab.click("Help")
  expect tab.has_text(css(".deals"), "Press the number to go to any deal from 1 to 999999.")
}
