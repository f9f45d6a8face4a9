import test_tabs { css, open_blank_tab, open_tab }
import ./driver { block, click_block, face_point, state_of, tray }
import ./paint/scene { smallest_canvas }
import ./puzzles/levels { Level }
import ./space/vector { Point }

with test_tabs

test "the first block is built as README.md shows" {
  tab = open_tab("/")
  driver.click_all(tab, ["Die 2", "Layer 2, B2"])
  expect driver.status(tab) == ["3 pairs of faces disagree. Roll the die, or try another."]
  driver.click_all(tab, ["Roll up", "Roll left"])
  expect driver.verdict(tab) == "Corner built Without a hint."
  expect driver.star(tab, :corner) == "Built without a hint"
}

test "a die goes from the tray to the slot that's clicked on the canvas" {
  tab = open_tab("/")
  expect tray(tab) == ["141807"] and state_of(tab, "Layer 2, B2") == "vacant"
  tab.click("Die 2")

  // The empty corner's marker is in front of the dice behind it.
  middle = (face_point(tab, :corner, 7, :top) + face_point(tab, :corner, 7, :bottom)) / 2.0
  click_block(tab, middle)
  expect tray(tab).is_empty() and state_of(tab, "Layer 2, B2") != "vacant"
}

test "a click on a given die only chooses it, and a click beside the block lets go" {
  tab = open_tab("/")
  tab.click("Die 2")
  click_block(tab, face_point(tab, :corner, 2, :south))
  expect tray(tab).size == 1 and tab.attribute("Layer 1, A2", "aria-pressed") == "true"
  click_block(tab, Point { x: 200.0, y: 300.0 })
  expect tab.attribute("Layer 1, A2", "aria-pressed") == "false"
}

test "a die can be set with the keyboard alone" {
  tab = open_tab("/")
  tab.press_in("Layer 2, B2", "enter")
  tab.press_in("Die 2", "enter")
  expect tray(tab).is_empty()
}

test "the largest level fits a phone, with the block, the tray and the rolls all on the screen" {
  tab = open_tab("/")
  tab.resize(360, 740)
  driver.go_to(tab, :monolith)
  expect not tab.overflows_horizontally(css("html"))
  expect tab.bounding_box(block()).height > 200.0
  for target in ["Help", "Explode", "Roll down", css(".face-north"), css(".face-bottom")] {
    box = tab.bounding_box(target)
    expect box.x + box.width <= 360.0 and box.y + box.height <= 740.0
  }
}

test "the largest level's dice all fit the tray of a laptop's window" {
  tab = driver.open_level(:monolith)
  tab.resize(1280, 800)
  (shelf, dice) = (tab.bounding_box(css(".tray")), tab.bounding_boxes(css(".tray button")))
  expect dice.size == 15
  expect dice.all(die => shelf.x <= die.x and die.x + die.width <= shelf.x + shelf.width)
  expect shelf.y + shelf.height <= 800.0
}

test "on a short screen, every control is in sight and clear of the others" {
  set_time_limit(2m)
  (width, height) = each((360, 640), (320, 640), (800, 640), (1280, 600), (1280, 800))
  tab = open_tab("/")
  tab.resize(width, height)
  for (level, slot) in [(Level.viaduct, "Layer 2, C2"), (Level.monolith, "Layer 3, B2")] {
    driver.go_to(tab, level)
    tab.click(css(".tray li:first-child button"))
    driver.click_all(tab, [slot, "Guess", "Back out"])
    tab.click(css(".tray li:first-child button"))
    expect tab.count(css(".notes p")) == 3
    parts = ".page > header button, .walls button, .plan, .view-buttons, .notes p, .legend"
    boxes = tab.bounding_boxes(css("{parts}, .guessing button, .tray, .pad button, .net"))
    for at, box in boxes {
      expect box.x >= 0.0 and box.x + box.width <= F64(width) and box.y + box.height <= F64(height)
      expect not boxes[..at].any(other => other.overlaps(box))
    }

    expect tab.bounding_boxes(css(".need")).all(tag => tag.y + tag.height <= F64(height))
    canvas = tab.bounding_box(block())
    expect canvas.width >= smallest_canvas.x and canvas.height >= smallest_canvas.y
  }
}

test "the longest deal's number can be read beside the longest names, and its box fits" {
  set_time_limit(2m)
  width = each(320, 360, 421, 601, 821, 1181)
  tab = open_blank_tab()
  if each(false, true) { tab.add_touch_screen() }
  tab.visit("/")
  tab.resize(width, 640)
  for level in [Level.gatehouse, Level.monolith] {
    driver.go_to(tab, level)
    driver.go_to_deal(tab, "999999")
    expect driver.deal(tab) == "Deal 999999"
    expect not tab.overflows_horizontally(css("html, .page > header, .page > header button"))
    boxes = tab.bounding_boxes(css(".page > header button"))
    for at, box in boxes {
      expect box.width >= 22.0 and not boxes[..at].any(other => other.overlaps(box))
    }
  }

  tab.click("Deal 999999")
  go = tab.bounding_box("Go")
  tab.click("Go")
  expect tab.is_visible(css("[role=alert]")) and tab.bounding_box("Go") == go
  expect not tab.overflows_horizontally(css("dialog[open]"))
  box = tab.bounding_box(css("dialog[open]"))
  expect box.x >= 0.0 and box.x + box.width <= F64(width)
  expect box.y >= 0.0 and box.y + box.height <= 640.0
}

test "nothing that's pressed at random breaks the page" {
  set_time_limit(120s)
  tab = open_tab("/")
  driver.go_to(tab, :podium)
  tab.run_random_steps(60)
}
