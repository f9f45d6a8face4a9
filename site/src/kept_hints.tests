// A deal's hints stay with its level and number, however it's left and reached again.
import random
import test_tabs { open_tab }
import ./driver {
  click_all, deal, go_to, go_to_deal, open_level, set_die, solve_corner, star, tray, verdict,
}
import ./puzzles/levels { Level }
import ./saves { plant, stored }
import ./saving/saved_game { SavedGame }

with test_tabs

test "a hint isn't forgiven by undoing it, and then reloading or going on in another tab" {
  set_time_limit(2m)
  first = open_tab("/")
  go_to(first, :step)
  second = open_tab("/")
  click_all(first, ["Hint", each("Undo", "Start over")])
  first.reload()
  tab = if each(true, false) { first } else { second }
  expect tray(tab).size == 2
  click_all(tab, ["Hint", "Hint"])
  expect verdict(tab) == "Step built With 3 hints."
}

type Route = straight | after_a_reload | in_a_second_tab | by_new_dice

test "a hint isn't forgiven by leaving its deal and coming back" {
  set_time_limit(2m)
  first = open_tab("/")
  click_all(first, ["Hint", "Again with new dice"])
  route: Route = each(:straight, :after_a_reload, :in_a_second_tab, :by_new_dice)
  if route == :after_a_reload { first.reload() }
  tab = if route == :in_a_second_tab { open_tab("/") } else { first }
  go_to_deal(tab, if route == :by_new_dice { "999999" } else { "1" })
  if route == :by_new_dice { tab.click("New dice") }
  solve_corner(tab)
  expect verdict(tab) == "Corner built With 1 hint." and star(tab, :corner) == "Built with hints"
}

test "each deal's hints add up over its visits, though its moves are lost" {
  tab = open_level(:slab)
  tab.click("Hint")
  go_to_deal(tab, "2")
  click_all(tab, ["Go to deal 2", "Hint", "Hint"])
  go_to_deal(tab, "1")
  tab.click("Go to deal 1")
  tab.reload()
  expect tray(tab).size == 3
  click_all(tab, ["Hint", "Hint", "Hint"])
  expect verdict(tab) == "Slab built With 4 hints."
  go_to_deal(tab, "2")
  click_all(tab, ["Hint", "Hint", "Hint"])
  expect verdict(tab) == "Slab built With 5 hints."
}

test "a hint counts against no other deal or level, and takes no star away" {
  tab = open_tab("/")
  tab.click("Hint")
  go_to_deal(tab, "40")
  set_die(tab, 1, "Layer 2, B2", [2, 3, 1, 6, 5, 4])
  expect verdict(tab) == "Corner built Without a hint."
  expect star(tab, :corner) == "Built without a hint"
  go_to_deal(tab, "1")
  solve_corner(tab)
  expect verdict(tab) == "Corner built With 1 hint."
  expect star(tab, :corner) == "Built without a hint"
  go_to(tab, :step)
  click_all(tab, ["Hint", "Hint"])
  expect deal(tab) == "Deal 1" and verdict(tab) == "Step built With 2 hints."
}

test "after any visits in two tabs, each deal has just the hints that were taken on it" {
  set_time_limit(5m)
  tabs = [open_level(:corner), open_level(:corner)]
  var taken = Map<(Level, u32), Int>(), rng = random.new(each(1..=4))
  for _ in 0..10 {
    (tab, level) = (tabs[rng.below(2)], [Level.corner, Level.step][rng.below(2)])
    number = u32(1 + rng.below(3))
    if rng.below(4) == 0 { tab.reload() }
    go_to(tab, level)
    go_to_deal(tab, "{number}")
    edit count = taken.get_or_insert((level, number), 0)
    if rng.below(2) == 0 {
      click_all(tab, ["Hint", "Undo"])
      count += 1
    }
  }

  for (level, number), count in taken {
    go_to(tabs[0], level)
    go_to_deal(tabs[0], "{number}")
    driver.finish_by_hand(tabs[0], level, number: number)
    hints = if count == 0 { "Without a hint" } else { "With {count.with_noun("hint", "hints")}" }
    expect verdict(tabs[0]) == "{level.title} built {hints}."
  }

  for level in [Level.corner, Level.step] {
    is_gold = taken.any((visited, count) => visited.0 == level and count == 0)
    expect (star(tabs[0], level) == "Built without a hint") == is_gold
  }
}

test "a hint counts in a tab that hasn't heard of it, though the level's game looks the same" {
  tab = open_level(:step)
  go_to(tab, :corner)
  var saved = stored(tab)
  game = saved.record(:corner).game
  saved.add_game(:corner, SavedGame { deal: 2, hints_used: 1 }, :unearned)
  saved.add_game(:corner, game, :unearned)
  plant(tab, saved, is_heard: false)
  go_to_deal(tab, "2")
  driver.finish_by_hand(tab, :corner, number: 2)
  expect verdict(tab) == "Corner built With 1 hint." and star(tab, :corner) == "Built with hints"
}
