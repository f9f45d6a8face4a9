// The browser keeps each level's deal, dice and star.
import test_tabs { open_tab }
import ./driver {
  click_all, deal, foot, go_to, go_to_deal, net, open_level, right_way, set_foot_rightly,
  solve_corner, targets, tray,
}
import ./saves { stored_text }

with test_tabs

test "each level keeps its dice through a reload and a visit to another" {
  tab = open_tab("/")
  go_to(tab, :monolith)
  dice = tray(tab)
  expect dice.size == 15
  tab.click("Hint")
  go_to(tab, :corner)
  click_all(tab, ["Die 2", "Layer 2, B2", "Roll up"])
  tab.reload()
  tab.click("Layer 2, B2")
  expect net(tab) == [8, 1, 1, 4, 0, 7]
  go_to(tab, :monolith)
  expect tray(tab).size == 14 and tray(tab).all(die => dice.has(die))
}

test "the chosen deal outlasts a reload, and another level's game is left as it was" {
  tab = open_level(:stairs)
  set_foot_rightly(tab)
  go_to(tab, :monolith)
  go_to_deal(tab, "2027")
  tab.reload()
  expect deal(tab) == "Deal 2027" and targets(tab) == [14, 30, 40, 26, 46, 37]
  go_to(tab, :stairs)
  tab.click(foot)
  expect deal(tab) == "Deal 1" and net(tab) == right_way and not tab.is_visible("Die 4")
}

// A test can't kill its browser, so this asks where the star is kept.
test "a star is saved in the area that outlasts a crash" {
  tab = open_tab("/")
  solve_corner(tab)
  expect stored_text(tab).contains("gold")
}
