// What's kept when the browser's storage has been full for a while.
import random
import test_tabs { open_tab }
import ./driver { click_all, go_to, open_level, solve_corner, star, tray, verdict }
import ./puzzles/levels { Level }
import ./saves { plant, stored }
import ./saving/saved_game { SavedGame }

with test_tabs

const notice = "Your changes couldn't be saved on this device."

test "the game goes on when the browser has no room to save it" {
  tab = open_tab("/")
  tab.set_storage_full(true)
  solve_corner(tab)
  expect tab.is_visible("Corner built")
}

test "with no room to save, a hint is still counted after a visit to another level" {
  tab = open_tab("/")
  go_to(tab, :step)
  tab.set_storage_full(true)
  tab.click("Hint")
  go_to(tab, :corner)
  go_to(tab, :step)
  tab.click("Hint")
  expect verdict(tab) == "Step built With 2 hints."
}

test "once there's room a tab saves again, and keeps what another has saved meanwhile" {
  set_time_limit(2m)
  first = open_tab("/")
  first.set_storage_full(true)
  go_to(first, :slab)
  expect first.is_visible(notice)
  first.click("Dismiss")
  first.set_storage_full(false)

  second = open_tab("/")
  go_to(second, :step)
  second.click("Hint")
  second.close()

  go_to(first, :corner)
  solve_corner(first)
  expect not first.is_visible(notice)
  first.reload()
  expect star(first, :corner) == "Built without a hint"
  go_to(first, :step)
  expect tray(first).size == 1
  first.click("Hint")
  expect verdict(first) == "Step built With 2 hints."
}

test "however the storage fills and clears, a move that has room is saved, and no hint is lost" {
  set_time_limit(5m)
  levels = [Level.gatehouse, Level.viaduct]
  tabs = [open_level(levels[0]), open_level(levels[1])]
  var saved = [0, 0], unsaved = [[0, 0], [0, 0]], rng = random.new(each(1..=4))
  for _ in 0..9 {
    (player, at, is_full) = (rng.below(2), rng.below(2), rng.below(5) < 2)
    (tab, level) = (tabs[player], levels[at])
    for it in tabs { it.set_storage_full(is_full) }
    go_to(tab, level)
    dice_left = tray(tab).size
    tab.click("Hint")
    expect tray(tab).size == dice_left - 1
    unsaved[player][at] += 1
    if is_full { continue }

    for i in 0..2 { saved[i] += replace(edit unsaved[player][i], 0) }
    progress = stored(tab)
    expect progress.record(level).game.resume(level).board.tray().size == dice_left - 1
    expect levels.map(it => Int(progress.record(it).hints_on(1))) == saved
  }
}

test "a star that had no room is lost by a reload, unless a change of level has saved it" {
  set_time_limit(2m)
  changes_level = each(false, true)
  tab = open_tab("/")
  tab.set_storage_full(true)
  solve_corner(tab)
  tab.set_storage_full(false)
  if changes_level { go_to(tab, :step) }
  tab.reload()
  expect star(tab, :corner) == if changes_level { "Built without a hint" } else { "Not built yet" }
}

test "what was played with no room is saved with the next move, whatever another tab has saved" {
  set_time_limit(2m)
  first = open_tab("/")
  first.set_storage_full(true)
  solve_corner(first)
  go_to(first, :slab)
  first.click("Hint")
  first.set_storage_full(false)

  second = open_level(:step)
  second.click("Hint")
  first.click("Hint")
  first.reload()
  expect tray(first).size == 1 and star(first, :corner) == "Built without a hint"
  go_to(first, :step)
  expect tray(first).size == 1
}

test "moves that had no room give way to another tab's on that level, but their hints and star stay" {
  set_time_limit(2m)
  first = open_level(:slab)
  first.set_storage_full(true)
  click_all(first, ["Hint", "Hint", "Hint"])
  first.set_storage_full(false)

  second = open_tab("/")
  second.click("Hint")
  expect tray(first) == tray(second) and tray(first).size == 2
  first.click("Hint")
  expect star(second, :slab) == "Built with hints"
  second.click("Hint")
  expect verdict(second) == "Slab built With 6 hints."
}

test "moves that had no room give way even if another tab has only chosen their level" {
  set_time_limit(2m)
  first = open_tab("/")
  first.set_storage_full(true)
  go_to(first, :slab)
  first.click("Hint")
  expect tray(first).size == 2
  first.set_storage_full(false)

  second = open_level(:slab)
  expect tray(first).size == 3
  click_all(first, ["Hint", "Hint", "Hint"])
  for tab in [first, second] { expect verdict(tab) == "Slab built With 4 hints." }
}

test "after a failed save, a tab that has missed another's doesn't save over it" {
  set_time_limit(2m)
  tab = open_level(:slab)
  tab.set_storage_full(true)
  tab.click("Hint")
  tab.set_storage_full(false)

  var theirs = stored(tab)
  level: Level = each(:step, :slab)
  theirs.add_game(level, SavedGame { deal: 5 }, :gold)
  plant(tab, theirs, is_heard: false)
  tab.click("Hint")
  record = stored(tab).record(level)
  expect record.game == SavedGame { deal: 5 } and record.medal == :gold
  expect stored(tab).record(:slab).hints_on(1) == if level == :slab { 1 } else { 2 }
  expect tray(tab).size == if level == :slab { 3 } else { 1 }
}

test "the choice of sound is saved again too" {
  (first, second) = (open_tab("/"), open_tab("/"))
  first.set_storage_full(true)
  click_all(first, ["Sound", "Sound"])
  first.set_storage_full(false)
  click_all(second, ["Sound", "Sound"])
  first.click("Sound")
  first.reload()
  expect first.attribute("Sound", "aria-pressed") == "false"
}
