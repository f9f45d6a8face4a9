import test_tabs { BrowserTab, css, open_tab }
import ../driver { block, face_point, state_of, tray }
import ../puzzles/dealer

with test_tabs

fn carry_die_to(tab: BrowserTab, point: Point) {
  tab.hover("Die 2")
  tab.pointer_down()
  tab.point_at(block(), point.x, point.y)
}

fn empty_corner(tab: BrowserTab) -> Point {
  (face_point(tab, :corner, 7, :top) + face_point(tab, :corner, 7, :bottom)) / 2.0
}

test "a die can be dragged to a slot" {
  tab = open_tab("/")
  carry_die_to(tab, empty_corner(tab))
  tab.pointer_up()
  expect tray(tab).is_empty() and tab.attribute("Layer 2, B2", "aria-pressed") == "true"
}

test "a die that's dropped on a given die, or on nothing, stays in the hand" {
  tab = open_tab("/")
  for point in [face_point(tab, :corner, 2, :south), Point { x: 200.0, y: 300.0 }] {
    carry_die_to(tab, point)
    expect tab.count(css(".carried")) == 1
    tab.pointer_up()
    expect tab.count(css(".carried")) == 0 and tab.attribute("Die 2", "aria-pressed") == "true"
  }

  tab.press_in("Die 2", "enter")
  expect tab.attribute("Die 2", "aria-pressed") == "false"
}

test "Escape calls off a drag" {
  tab = open_tab("/")
  carry_die_to(tab, empty_corner(tab))
  tab.press("escape")
  tab.pointer_up()
  expect state_of(tab, "Layer 2, B2") == "vacant"
}

test "a finger's drag that's interrupted leaves nothing floating, and the next one works" {
  tab = open_tab("/")
  corner = empty_corner(tab)
  tab.finger_down("Die 2", 30.0, 30.0)
  tab.finger_move("Die 2", 30.0, -20.0)
  expect tab.count(css(".carried")) == 1
  tab.cancel_touch()
  expect tab.count(css(".carried")) == 0 and tray(tab).size == 1

  tab.finger_down("Die 2", 30.0, 30.0)
  tab.finger_move(block(), corner.x, corner.y)
  tab.finger_up()
  expect tray(tab).is_empty()
}

// The largest level on a phone, whose tray has to be scrolled.
fn open_long_tray() -> BrowserTab {
  tab = open_tab("/")
  tab.resize(360, 740)
  driver.go_to(tab, :monolith)
  tab
}

fn swipe_tray(tab: BrowserTab, across: F64, down: F64) {
  middle = tab.bounding_box(css(".tray")).width / 2.0 + 30.0
  tab.finger_down(css(".tray"), middle, 40.0)
  tab.finger_move(css(".tray"), middle + across, 40.0 + down)
  tab.finger_up()
}

test "a slot stays chosen while the tray is scrolled to find its die" {
  tab = open_long_tray()
  tab.tap("Layer 3, C3")
  swipe_tray(tab, -130.0, 0.0)
  expect tab.attribute("Layer 3, C3", "aria-pressed") == "true"
}

test "whatever is chosen, no swipe along the tray changes the game" {
  set_time_limit(5m)
  tab = open_long_tray()
  tab.tap(each("Explode", "Hint", "Layer 3, C3", css(".tray li:first-child button")))
  before = tab.screen()
  for across in [-130.0, 130.0, -40.0, 40.0] {
    for slope in [-0.8, 0.0, 0.8] {
      swipe_tray(tab, across, slope * across)
      expect tab.screen() == before
    }
  }
}

test "a finger that's drawn up out of the tray takes a die, even at a slant" {
  tab = open_long_tray()
  for across in [-80.0, 0.0, 80.0] {
    swipe_tray(tab, across, -100.0)
    expect tab.texts(css(".caption")) == ["In your hand"]
    tab.press("escape")
  }
}

test "a die can be dragged to its slot on the map" {
  tab = open_tab("/")
  tab.drag("Die 2", "Layer 2, B2")
  expect tray(tab).is_empty() and state_of(tab, "Layer 2, B2") == "disagreeing"
}

test "each slot on the map shows its needs to a carried die, and takes it unless it's given" {
  set_time_limit(2m)
  tab = open_tab("/")
  tab.set_reduced_motion(true)
  tab.resize(each(1280, 360), 740)
  driver.go_to(tab, :podium)
  start = dealer.deal(:podium, 1).start
  for slot, is_given in start.is_fixed {
    name = words.slot_name(start.puzzle.shape, slot)
    tab.hover(css(".tray li:first-child button"))
    tab.pointer_down()
    tab.point_at(name, 8.0, 8.0)
    expect tab.texts(css(".caption")) == [name]
    tab.pointer_up()
    expect tab.is_enabled("Take out") == not is_given
    expect tab.attribute(name, "aria-pressed") == "{not is_given}"
  }

  expect tray(tab).is_empty()
}

test "the tray says what a column of numbers is, for as long as there's a tray" {
  tab = open_tab("/")
  legend = "Each column of numbers is two opposite faces."
  expect tab.is_visible(legend)
  tab.click("Hint")
  expect not tab.is_visible(legend)
}
