import test_tabs { css, open_tab, wait }
import ../driver { click_all, front, go_to, go_to_deal, solve_corner, state_of, tray, verdict }

with test_tabs

test "a block that's built earns a medal, which hints make silver and nothing takes away" {
  tab = open_tab("/")
  solve_corner(tab)
  expect verdict(tab) == "Corner built Without a hint."
  click_all(tab, ["Again with new dice", "Hint", "Next: Step", "Hint", "Hint"])
  expect verdict(tab) == "Step built With 2 hints."

  tab.reload()
  tab.click("2. Step")
  expect tab.is_visible("2 of 12 built")
  medals = ["Corner", "Step", "Slab"].map(level => state_of(tab, level))
  expect medals == ["Built without a hint", "Built with hints", "Not built yet"]
}

test "going to a smaller level while a die and a slot are in use is safe" {
  tab = open_tab("/")
  go_to(tab, :monolith)
  click_all(tab, ["Layer 3, C3", "Explode"])
  tab.click(css(".tray li:last-child button"))
  go_to(tab, :step)
  wait(1s)
  expect tray(tab) == ["229413", "238206"] and tab.is_visible("Explode")
}

test "choosing the open level changes nothing, but another deal resets Undo and the view" {
  tab = open_tab("/")
  click_all(tab, ["Die 2", "Layer 2, B2"])
  expect tab.is_visible("Every die is in, but the block isn't right yet.")
  click_all(tab, ["Explode", "Walk round to the right"])
  go_to(tab, :corner)
  expect tab.is_enabled("Undo") and tab.is_visible("Close up") and front(tab) == "East"
  go_to_deal(tab, "2")
  tab.click("Go to deal 2")
  expect tab.is_disabled("Undo") and tab.is_visible("Explode") and front(tab) == "South"
}

test "new dice replace a game that's under way only if the player agrees" {
  tab = open_tab("/")
  click_all(tab, ["Die 2", "Layer 2, B2", "New dice", "Cancel"])
  expect tray(tab).is_empty()
  click_all(tab, ["New dice", "Deal new dice"])
  dealt = tray(tab)
  expect dealt.size == 1 and dealt != ["141807"] and tab.is_disabled("Undo")
  tab.reload()
  expect tray(tab) == dealt
}

test "the pointer may rest on a slot that the next level doesn't have" {
  tab = open_tab("/")
  solve_corner(tab)
  wait(3s)
  corner = driver.face_point(tab, :corner, 7, :top)
  tab.point_at(driver.block(), corner.x, corner.y)
  tab.press("enter")
  expect tray(tab).size == 2 and tab.count(css(".net li")) == 6
}

test "the list of levels gives each block's size" {
  tab = open_tab("/")
  tab.click("1. Corner")
  expect tab.texts(css(".levels small"))
    == [8, 3, 4, 6, 7, 8, 8, 12, 14, 14, 16, 27].map(size => "Block of {size}")
}
