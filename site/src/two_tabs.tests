// Tabs share one save, so these check that none of them loses another's moves, hints or stars.
import test_tabs { BrowserTab, css, open_tab }
import ./driver { click_all, go_to, go_to_deal, open_level, state_of, tray, verdict }
import ./puzzles/levels { Level }
import ./saves { plant, plant_game, plant_text, stored }
import ./saving/saved_game { SavedGame }

with test_tabs

// Another tab takes a hint on the slab's second deal, and this one doesn't hear of it, as when it's
// frozen or the news is still on its way.
fn miss_a_hint(tab: BrowserTab) -> SavedGame {
  var play = SavedGame { deal: 2 }.resume(:slab)
  play.take_hint()
  game = SavedGame.of(play, 2)
  plant_game(tab, :slab, game, is_heard: false)
  game
}

test "two tabs on one level see each other's moves, and tabs on two levels both keep theirs" {
  (one, other) = (open_tab("/"), open_tab("/"))
  click_all(one, ["Die 2", "Layer 2, B2"])
  expect state_of(other, "Layer 2, B2") == "disagreeing"
  go_to(other, :step)
  other.click("Hint")
  one.click("Roll up")
  expect tray(other).size == 1
  go_to(one, :step)
  expect tray(one) == tray(other)
}

test "a tab that has missed another's moves takes them up, and doesn't save over them" {
  is_there_already = each(true, false)
  tab = open_tab("/")
  if is_there_already { go_to(tab, :slab) }
  newer = miss_a_hint(tab)
  if is_there_already { click_all(tab, ["Die 4", "Roll up"]) } else { go_to(tab, :slab) }
  expect stored(tab).record(:slab).game == newer and stored(tab).level == :slab

  click_all(tab, ["Hint", "Hint"])
  expect verdict(tab) == "Slab built With 3 hints."
  expect stored(tab).record(:slab).medal == :silver
}

test "a tab that has missed another's guess takes it up, and its dropped move earns no star" {
  tab = open_tab("/")
  click_all(tab, ["Die 2", "Layer 2, B2", "Roll up"])
  var saved = stored(tab)
  var play = saved.record(:corner).game.resume(:corner)
  play.choose_slot(7)
  play.guess()
  saved.add_game(:corner, SavedGame.of(play, 1), :unearned)
  plant(tab, saved, is_heard: false)

  tab.click("Roll left")
  expect stored(tab) == saved and tab.count(css(".victory")) == 0
  expect driver.marks_on(tab, "Layer 2, B2") == ("", "1")
}

test "a move is still saved if the save was cleared without the tab's hearing of it" {
  tab = open_tab("/")
  click_all(tab, ["Die 2", "Layer 2, B2", "Roll up"])
  plant_text(tab, none, is_heard: false)
  tab.click("Roll left")
  expect stored(tab).record(:corner).medal == :gold
}

test "tabs that take turns on two levels keep every hint and both stars" {
  set_time_limit(2m)
  tabs = [open_tab("/"), open_tab("/"), open_tab("/")]
  for at, level in [Level.slab, Level.step, Level.slab] { go_to(tabs[at], level) }
  for at in [0, 1, 2, 1, 0] { tabs[at].click("Hint") }
  expect tabs.map(tab => verdict(tab))
    == ["Slab built With 3 hints.", "Step built With 2 hints.", "Slab built With 3 hints."]

  tabs[2].click("Again with new dice")
  expect tray(tabs[0]).size == 3 and tray(tabs[0]) == tray(tabs[2])
  tabs[1].click(css("button.level"))
  expect ["Step", "Slab"].all(level => state_of(tabs[1], level) == "Built with hints")
}

test "a deal that's chosen in one tab is followed by the other" {
  set_time_limit(2m)
  tabs = [open_level(:arch), open_tab("/")]
  go_to_deal(tabs[0], "12")
  for tab in tabs {
    expect driver.deal(tab) == "Deal 12" and driver.targets(tab) == [4, 9, 16, 18, 25, 21]
  }
}

test "Go acts on the deal that's open when it's pressed, though another tab has changed that" {
  set_time_limit(2m)
  (typing, other) = (open_level(:slab), open_tab("/"))
  typing.click("Deal 1")
  go_to_deal(other, "7")
  other.click("Hint")
  before = stored(other)

  typed = each("7", "1")
  typing.type("Deal number", typed)
  typing.click("Go")
  expect stored(other) == before
  expect typing.is_visible("You'll leave deal 7, and its moves will be lost.") == (typed == "1")
}

test "a tab that has missed another's moves doesn't go to a deal over them" {
  tab = open_level(:slab)
  newer = miss_a_hint(tab)
  go_to_deal(tab, "7")
  expect stored(tab).record(:slab).game == newer and driver.deal(tab) == "Deal 2"
}

test "a tab that has missed another level's star still shows its own next move" {
  tab = open_level(:step)
  var saved = stored(tab)
  saved.add_game(:slab, SavedGame {}, :gold)
  plant(tab, saved, is_heard: false)
  tab.click("Hint")
  expect tray(tab).size == 1 and tab.is_enabled("Undo")
}

test "a missed save that leaves a tab's game alone makes no difference to what its next step does" {
  set_time_limit(2m)
  step = each("Hint", "Roll up", "Take out", "Guess", "Undo", "Start over", "New dice")
  tabs = [open_tab("/", browser: "missed"), open_tab("/", browser: "alone")]
  for tab in tabs { click_all(tab, ["Die 2", "Layer 2, B2"]) }
  var saved = stored(tabs[0])
  saved.add_game(:slab, SavedGame { deal: 5 }, :gold)
  plant(tabs[0], saved, is_heard: false)

  for tab in tabs { tab.click(step) }
  if step == "New dice" {
    for tab in tabs { tab.click("Deal new dice") }
  }

  expect tabs[0].screen() == tabs[1].screen()
  expect stored(tabs[0]).record(:corner) == stored(tabs[1]).record(:corner)
  expect stored(tabs[0]).record(:slab) == saved.record(:slab)
}
