// A yes to New dice or Go gives up only the game that was asked about.
import test_tabs { BrowserTab, css, open_tab }
import ./driver { click_all, deal, go_to_deal, open_level, tray }
import ./game/play { Step, take_step }
import ./saves { plant, plant_game, stored }
import ./saving/saved_game { SavedGame }

with test_tabs

type Meanwhile = nothing | takes_a_hint | leaves_and_comes_back | goes_to(Int) | deals_again

fn leave_for(tab: BrowserTab, number: Int) {
  go_to_deal(tab, "{number}")
  tab.click("Go to deal {number}")
}

fn play_on(tab: BrowserTab, meanwhile: Meanwhile) {
  match meanwhile {
    :nothing => {}
    :takes_a_hint => tab.click("Hint")
    :leaves_and_comes_back => {
      leave_for(tab, 3)
      go_to_deal(tab, "1")
      click_all(tab, ["Hint", "Hint"])
    }
    :goes_to(number) => {
      leave_for(tab, number)
      tab.click("Hint")
    }
    :deals_again => click_all(tab, ["New dice", "Deal new dice", "Hint", "Hint"])
  }
}

test "a yes only closes the question if another tab has played on, on this deal or another" {
  set_time_limit(5m)
  (asks_to_go, meanwhile, number, dice_left): (Bool, Meanwhile, Int, Int) = each(
    (true, :nothing, 7, 3),
    (true, :takes_a_hint, 1, 1),
    (true, :leaves_and_comes_back, 1, 1),
    (true, :goes_to(7), 7, 2),
    (true, :goes_to(9), 9, 2),
    (false, :deals_again, 2, 1),
  )
  (asked, other) = (open_level(:slab), open_tab("/"))
  asked.click("Hint")
  if asks_to_go { go_to_deal(asked, "7") } else { asked.click("New dice") }
  play_on(other, meanwhile)
  before = stored(other)

  asked.click(if asks_to_go { "Go to deal 7" } else { "Deal new dice" })
  expect asked.count(css("dialog[open]")) == 0
  expect (stored(other) == before) == (meanwhile != :nothing)
  for tab in [asked, other] {
    expect deal(tab) == "Deal {number}" and tray(tab).size == dice_left
  }
}

test "a yes gives up a game only if it has the deal and the hints that were asked about" {
  set_time_limit(2m)
  tab = open_level(:step)
  click_all(tab, ["Hint", "New dice"])

  number: u32 = each(1, 2, 3)
  var play = SavedGame { deal: number }.resume(:step)
  for _ in 0..each(0..=2) { play.take_hint() }
  theirs = SavedGame.of(play, number)
  plant_game(tab, :step, theirs)

  tab.click("Deal new dice")
  kept = stored(tab).record(:step).game
  expect if number == 1 and play.hints_used == 1 { kept.deal == 2 } else { kept == theirs }
}

test "after any kind of move elsewhere, a yes acts exactly if the game is as it was" {
  set_time_limit(5m)
  (asks_to_go, is_heard) = each((true, true), (false, true), (false, false))
  (steps, is_as_it_was): (List<Step>, Bool) = each(
    ([:slot(7), :roll(:top)], false),
    ([:slot(7), :take_out], false),
    ([:slot(7), :guess], false),
    ([:start_over], false),
    ([:hint, :undo], false),
    ([:slot(7), :roll(:top), :undo], true),
    ([:slot(7)], true),
  )
  tab = open_tab("/")
  click_all(tab, ["Die 2", "Layer 2, B2"])
  if asks_to_go { go_to_deal(tab, "2") } else { tab.click("New dice") }

  var theirs = stored(tab)
  var play = theirs.record(:corner).game.resume(:corner)
  for step in steps { take_step(edit play, step) }
  theirs.add_game(:corner, SavedGame.of(play, 1), :unearned)
  theirs.add_game(:slab, SavedGame { deal: 5 }, :gold)
  plant(tab, theirs, is_heard: is_heard)

  tab.click(if asks_to_go { "Go to deal 2" } else { "Deal new dice" })
  expect deal(tab) == if is_as_it_was { "Deal 2" } else { "Deal 1" }
  expect (stored(tab).levels == theirs.levels) == not is_as_it_was
  expect tab.count(css("dialog[open]")) == 0
}
