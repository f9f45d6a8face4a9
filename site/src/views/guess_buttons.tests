import test_tabs { BrowserTab, css, open_tab }
import ../driver {
  click_all, faces_in, go_to, marks_on, open_level, set_die, set_foot_rightly, state_of, tray,
  verdict,
}

with test_tabs

fn enabled(tab: BrowserTab) -> List<Text> {
  ["Guess", "Back out", "Keep"].filter(label => tab.is_enabled(label)).map(label => "{label}")
}

test "Guess needs a player's die in a slot with no guess, and the others need a guess" {
  tab = open_level(:stairs)
  for target in ["Explode", "Layer 1, B1", "Layer 1, A1", "Layer 1, A1", "Die 6"] {
    tab.click(target)
    expect enabled(tab) == []
  }

  expect state_of(tab, "Layer 1, B1") == "given"
  tab.click("Layer 1, A1")
  expect enabled(tab) == ["Guess"]
  tab.click("Guess")
  expect enabled(tab) == ["Back out", "Keep"]
  click_all(tab, ["Take out", "Layer 2, A1"])
  expect enabled(tab) == ["Guess", "Back out", "Keep"]
  tab.click("Keep")
  expect enabled(tab) == ["Guess"] and state_of(tab, "Layer 1, A1") == "hopeless"
}

test "each has a key, which works after a click has disabled its button, and acts once if held" {
  tab = open_level(:stairs)
  click_all(tab, ["Die 6", "Layer 1, A1", "Guess"])
  tab.press("k")
  expect enabled(tab) == ["Guess"]
  tab.press("g")
  click_all(tab, ["Die 4", "Layer 2, A1", "Guess"])
  tab.key_down("b")
  tab.key_repeat("b")
  tab.key_up("b")
  expect tray(tab).size == 3 and enabled(tab) == ["Back out", "Keep"]
}

test "a guess is saved and followed by another tab, though it moves no die" {
  set_time_limit(2m)
  first = open_level(:stairs)
  second = open_tab("/")
  click_all(first, ["Die 6", "Layer 1, A1", "Guess"])
  second.click("Keep")
  expect enabled(first) == []
  click_all(first, ["Layer 1, A1", "Guess"])
  go_to(first, :step)
  expect enabled(first) == []
  go_to(first, :stairs)
  first.click("Back out")
  expect tray(second).size == 4 and enabled(second) == []
}

test "a cross-out is enough for New dice to ask, and for Start over to have something to do" {
  tab = open_tab("/")
  click_all(tab, ["Die 2", "Layer 2, B2", "Guess", "Back out", "New dice"])
  expect tab.is_visible("Give up these dice?")
  click_all(tab, ["Cancel", "Start over"])
  expect tab.is_disabled("Start over")
  click_all(tab, ["Undo", "Undo", "New dice", "Deal new dice"])
  expect enabled(tab) == [] and tab.is_disabled("Start over")
}

test "backing out after a reload rolls a die back in the tray, and Undo brings the guess back" {
  set_time_limit(2m)
  tab = open_level(:monolith)
  set_die(tab, 12, "Layer 2, B2", [0, 9, 8, 1, 1, 2])
  tab.click("Guess")
  expect faces_in(tab, "Die 17") == [7, 1, 3, 2, 0, 8]
  set_die(tab, 17, "Layer 3, B2", [3, 2, 1, 7, 0, 8])
  tab.reload()
  tab.click("Back out")
  expect faces_in(tab, "Die 12") == [0, 9, 8, 1, 1, 2]
  expect faces_in(tab, "Die 17") == [7, 1, 3, 2, 0, 8]
  expect tab.texts(css(".walls .sum b")) == ["6", "13", "13", "10", "6", "23"]
  expect marks_on(tab, "Layer 2, B2") == ("1", "")
  tab.click("Undo")
  expect tray(tab).size == 13 and marks_on(tab, "Layer 2, B2") == ("", "1")
  click_all(tab, ["Layer 3, B2", "Take out"])
  tab.press("escape")
  click_all(tab, ["Layer 2, B2", "Take out"])
  expect marks_on(tab, "Layer 2, B2") == ("2", "1")
}

test "backing out takes back a hint's die, and doesn't forgive the hint" {
  set_time_limit(2m)
  tab = open_level(:stairs)
  set_foot_rightly(tab)
  click_all(tab, ["Guess", "Hint"])
  expect state_of(tab, "Layer 2, B1") == "filled" and not tab.is_visible("Die 5")
  tab.click("Back out")
  expect tab.is_visible("Die 4") and tab.is_visible("Die 5")
  driver.finish_by_hand(tab, :stairs)
  expect verdict(tab) == "Stairs built With 1 hint."
  expect tab.count(css(".victory .silver")) == 1 and enabled(tab) == []
}

test "the help explains the three buttons, and gives their keys" {
  tab = open_tab("/")
  tab.click("Help")
  expect tab.texts(css("dialog .guesses strong")) == ["Guess", "Back out", "Keep"]
  expect ["Guess", "Back out", "Keep"].all(label => tab.has_text(css("dl"), label))
}
