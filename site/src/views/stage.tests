import test_tabs { BrowserTab, css, open_tab, wait }
import ../driver { block, click_block, face_point, is_painted, layout_of, state_of }
import ../rules/side { Side }
import ../space/camera { Angle }
import ../space/layout { exploded_spacing }
import ../space/roll { angle_facing }
import ../space/vector { Vector }

with test_tabs

// These are the colors of the middle pips of 1, 3 and 7, and of a disagreement's label.
const one = (211, 32, 47)
const three = (29, 91, 216)
const seven = (212, 42, 147)
const label = (200, 30, 50)

test "the canvas shows the given dice's faces" {
  tab = open_tab("/")
  wait(2s)
  expect is_painted(tab, face_point(tab, :corner, 2, :south), seven)
  expect is_painted(tab, face_point(tab, :corner, 3, :east), seven)
  expect is_painted(tab, face_point(tab, :corner, 6, :south), one)
  expect is_painted(tab, face_point(tab, :corner, 5, :top), three)
}

// Whether there's a label between two slots of the first level's exploded view.
fn has_label(tab: BrowserTab, slot: Int, other: Int) -> Bool {
  open = layout_of(tab, :corner, spacing: exploded_spacing)
  middle = open.camera.project((open.centers[slot] + open.centers[other]) / 2.0)
  is_painted(tab, middle + Point { x: 0.0, y: -9.0 }, label)
}

test "the exploded view reveals the faces that disagree, and only those" {
  tab = open_tab("/")
  tab.click("Die 2")
  tab.click("Layer 2, B2")
  wait(2s)
  expect not has_label(tab, 7, 3)

  tab.click("Explode")
  wait(2s)
  expect has_label(tab, 7, 3) and has_label(tab, 7, 5) and has_label(tab, 7, 6)
  expect not has_label(tab, 2, 3) and not has_label(tab, 1, 5)

  tab.click("Close up")
  wait(2s)
  expect not has_label(tab, 7, 3)
}

test "a quarter of the way round, the east wall is where the south wall was" {
  tab = open_tab("/")
  tab.click("Walk round to the right")
  wait(2s)
  expect is_painted(tab, face_point(tab, :corner, 7, :south), three)
  click_block(tab, face_point(tab, :corner, 3, :south))
  expect tab.attribute("Layer 1, B1", "aria-pressed") == "true"
}

test "a drag turns the block, and doesn't set the die in the hand" {
  tab = open_tab("/")
  wait(2s)
  tab.click("Die 2")
  from = face_point(tab, :corner, 7, :south)
  tab.point_at(block(), from.x, from.y)
  tab.pointer_down()
  tab.point_at(block(), from.x - 204.0, from.y)
  tab.pointer_up()
  expect state_of(tab, "Layer 2, B2") == "vacant"
    and tab.attribute("Die 2", "aria-pressed") == "true"
  expect is_painted(tab, face_point(tab, :corner, 7, :south), three)
}

test "a touch that's interrupted doesn't spoil the next tap" {
  tab = open_tab("/")
  point = face_point(tab, :corner, 2, :south)
  tab.finger_down(block(), point.x, point.y)
  tab.cancel_touch()
  expect tab.attribute("Layer 1, A2", "aria-pressed") == "false"
  tab.finger_down(block(), point.x, point.y)
  tab.finger_up()
  expect tab.attribute("Layer 1, A2", "aria-pressed") == "true"
}

test "a click anywhere in the empty corner chooses it, though given dice show through" {
  tab = open_tab("/")
  click_block(tab, face_point(tab, :corner, 5, :south))
  expect tab.attribute("Layer 2, B2", "aria-pressed") == "true"
}

test "a finished block closes up, takes its bow, and comes to rest where it was" {
  tab = open_tab("/")
  tab.click("Explode")
  driver.solve_corner(tab)
  wait(3s)
  expect tab.is_visible("Explode")
  expect is_painted(tab, face_point(tab, :corner, 7, :east), one)
  expect is_painted(tab, face_point(tab, :corner, 2, :south), seven)
}

test "with reduced motion, the block is drawn at once as it will end up" {
  tab = open_tab("/")
  tab.set_reduced_motion(true)
  driver.solve_corner(tab)
  wait(100ms)
  expect is_painted(tab, face_point(tab, :corner, 7, :east), one)
}

test "a click on a marker at the back chooses its slot, and not one whose marker is beside it" {
  tab = open_tab("/")
  driver.go_to(tab, :podium)
  marker = (face_point(tab, :podium, 0, :top) + face_point(tab, :podium, 0, :bottom)) / 2.0
  click_block(tab, marker)
  expect tab.texts(css(".caption")) == ["Layer 1, A1"]
}

// Whether a guess's badge is on the nearest corner of a slot of the largest block.
fn has_badge(tab: BrowserTab, slot: Int) -> Bool {
  wait(100ms)
  [bottom, south, east] = [Side.bottom, :south, :east].map(
    side => face_point(tab, :monolith, slot, side)
  ) else panic("there are three")
  corner = south + east - bottom
  [-8.0, 8.0].all(x => is_painted(tab, corner + Point { x, y: 3.0 }, (91, 61, 240)))
}

test "a guess has a badge on the block until it ends, even if it's buried or its die has gone" {
  tab = driver.open_level(:monolith)
  driver.click_all(tab, ["Die 12", "Layer 2, B2"])
  expect not has_badge(tab, 13)
  driver.click_all(tab, ["Guess", "Die 17", "Layer 3, C1", "Guess"])
  expect has_badge(tab, 13) and has_badge(tab, 20)
  tab.click("Keep")
  expect has_badge(tab, 13) and not has_badge(tab, 20)
  driver.click_all(tab, ["Take out", "Die 17", "Layer 2, B2", "Take out"])
  expect has_badge(tab, 13)
  tab.click("Back out")
  expect not has_badge(tab, 13)
}

// How many of the eight corners of the largest block's middle slot are traced in gold.
fn gold_corners(tab: BrowserTab, angle: Angle) -> Int {
  wait(100ms)
  camera = layout_of(tab, :monolith, angle: angle).camera
  corners = List.filled_by(8, at => Vector {
    x: F64(at % 2) - 0.5,
    y: F64(at / 2 % 2) - 0.5,
    z: F64(at / 4) - 0.5,
  })

  corners.count(corner => is_painted(tab, camera.project(corner), (255, 194, 51)))
}

test "a buried slot that's chosen is outlined from every side, with or without its die" {
  set_time_limit(2m)
  tab = driver.open_level(:monolith)
  for _ in 0..each(0, 14) { tab.press("h") }
  tab.press("escape")
  var angle = Angle {}
  expect gold_corners(tab, angle) == 0
  tab.click("Layer 2, B2")
  for wall in Side.all {
    tab.click(css(".wall-{wall.name}"))
    angle = angle_facing(wall, angle)

    // The eighth corner is behind the slot itself.
    expect gold_corners(tab, angle) >= 7
  }
}

test "a guess's badge hides none of its die's pips" {
  tab = driver.open_level(:stairs)
  driver.set_foot_rightly(tab)
  tab.press("escape")
  wait(100ms)

  // This is the upper pip of the 2 on the die's south face.
  middle = face_point(tab, :stairs, 0, :south)
  pip = middle
    + (face_point(tab, :stairs, 0, :east) - face_point(tab, :stairs, 0, :west)) * 0.24
    + (face_point(tab, :stairs, 0, :top) - face_point(tab, :stairs, 0, :bottom)) * 0.24
  before = tab.color_at(block(), pip.x, pip.y)
  driver.click_all(tab, [driver.foot, "Guess"])
  wait(100ms)
  expect before.r < 100 and tab.color_at(block(), pip.x, pip.y) == before
}
