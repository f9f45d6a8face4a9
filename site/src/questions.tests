// A yes to New dice or Go gives up only the game that was asked about.
import test_tabs { css, open_tab }
import ./driver { click_all, deal, go_to_deal, open_level, tray }
import ./game/play { Step, take_step }
import ./game/progress { SavedGame }
import ./saves { plant, stored }

with test_tabs

type Meanwhile = leaves_and_comes_back | takes_a_hint | nothing

test "a yes only closes the question if another tab has played on, even on the same deal" {
  set_time_limit(2m)
  (asked, other) = (open_level(:slab), open_tab("/"))
  asked.click("Hint")
  go_to_deal(asked, "9")
  meanwhile: Meanwhile = each(:leaves_and_comes_back, :takes_a_hint, :nothing)
  if meanwhile == :leaves_and_comes_back {
    go_to_deal(other, "3")
    other.click("Go to deal 3")
    go_to_deal(other, "1")
    click_all(other, ["Hint", "Hint"])
  }

  if meanwhile == :takes_a_hint { other.click("Hint") }
  asked.click("Go to deal 9")
  expect asked.count(css("dialog[open]")) == 0
  for tab in [asked, other] {
    expect (deal(tab), tray(tab).size)
      == if meanwhile == :nothing { ("Deal 9", 3) } else { ("Deal 1", 1) }
  }
}

test "after any kind of move elsewhere, a yes acts exactly if the game is as it was" {
  set_time_limit(5m)
  (asks_to_go, is_heard) = each((true, true), (false, true), (false, false))
  (steps, is_as_it_was): (List<Step>, Bool) = each(
    ([:slot(7), :roll(:top)], false),
    ([:slot(7), :take_out], false),
    ([:slot(7), :guess], false),
    ([:start_over], false),
    ([:hint, :undo], false),
    ([:slot(7), :roll(:top), :undo], true),
    ([:slot(7)], true),
  )
  tab = open_tab("/")
  click_all(tab, ["Die 2", "Layer 2, B2"])
  if asks_to_go { go_to_deal(tab, "2") } else { tab.click("New dice") }

  var theirs = stored(tab)
  var play = theirs.record(:corner).game.resume(:corner)
  for step in steps { take_step(edit play, step) }
  theirs.keep(:corner, SavedGame.of(play, 1), :unearned)
  theirs.keep(:slab, SavedGame { deal: 5 }, :gold)
  plant(tab, theirs, is_heard: is_heard)

  tab.click(if asks_to_go { "Go to deal 2" } else { "Deal new dice" })
  expect deal(tab) == if is_as_it_was { "Deal 2" } else { "Deal 1" }
  expect (stored(tab).levels == theirs.levels) == not is_as_it_was
  expect tab.count(css("dialog[open]")) == 0
}
