// Steps and questions that the page tests share.
import test_tabs { BrowserTab, TestColor, css, open_tab, role }
import ./game/words
import ./puzzles/dealer
import ./puzzles/levels { Level }
import ./rules/shape { Shape }
import ./rules/side { Side }
import ./space/camera { Angle }
import ./space/layout { Layout }
import ./space/vector { Point, toward }

pub fn block() -> Text { role(:img, "The block") }

// Where a block is drawn on the tab's canvas. By default it's closed, and hasn't been turned.
pub fn layout_of(
  tab: BrowserTab,
  level: Level,
  angle: Angle = Angle {},
  spacing: F64 = 1.0,
) -> Layout {
  box = tab.bounding_box(block())
  Layout(Shape(level.plan), angle, spacing, Point { x: box.width, y: box.height })
}

// Where the middle of a slot's face is on the canvas, while the block is closed and hasn't been
// turned.
pub fn face_point(tab: BrowserTab, level: Level, slot: Int, side: Side) -> Point {
  layout = layout_of(tab, level)
  layout.camera.project(layout.centers[slot] + toward(side) * 0.49)
}

pub fn click_block(tab: BrowserTab, point: Point) {
  tab.point_at(block(), point.x, point.y)
  tab.pointer_down()
  tab.pointer_up()
}

pub fn tray(tab: BrowserTab) -> List<Text> {
  tab.texts(css(".tray button")).map(it => it.replace(" ", ""))
}

pub fn description_of(tab: BrowserTab, target: Str) -> Text {
  tab.attribute(target, "aria-description") else panic("every slot and die is described")
}

// A slot's description begins with its state, and `marks_on` reads the rest from the map.
pub fn state_of(tab: BrowserTab, slot: Str) -> Text { description_of(tab, slot).cut(',').0 }

// The count of ways and the guess's number that the map shows on a slot. Either may be blank.
pub fn marks_on(tab: BrowserTab, slot: Str) -> (Text, Text) {
  button = "[aria-label='{slot}']"
  (tab.texts(css("{button} .ways")).join(""), tab.texts(css("{button} .guess")).join(""))
}

// Whether a point of the canvas is within a little of a color.
pub fn is_painted(tab: BrowserTab, point: Point, color: (Int, Int, Int)) -> Bool {
  TestColor { r, g, b, .. } = tab.color_at(block(), point.x, point.y)
  (r - color.0).abs() + (g - color.1).abs() + (b - color.2).abs() < 24
}

// The pips in the net, in the order top, bottom, north, south, east, west.
pub fn net(tab: BrowserTab) -> List<Int> {
  Side.all.map(side => tab.count(css(".face-{side.name} .shown circle")))
}

// The wall that's in front, as the net names it.
pub fn front(tab: BrowserTab) -> Text { tab.texts(css(".net .name"))[2] }

// The tags in the net, in the same order.
pub fn needs(tab: BrowserTab) -> List<Text> {
  Side.all.map(side => tab.texts(css(".face-{side.name} .need")).join(""))
}

pub fn status(tab: BrowserTab) -> List<Text> { tab.texts(css(".notes p")) }

// What the page says of a finished block, or nothing if it isn't finished.
pub fn verdict(tab: BrowserTab) -> Text { tab.texts(css(".victory hgroup")).join("") }

// A level's star, as the list of levels describes it.
pub fn star(tab: BrowserTab, level: Level) -> Text {
  tab.click(css("button.level"))
  description = description_of(tab, level.title)
  tab.click("Close")
  description
}

pub fn click_all(tab: BrowserTab, labels: [Str]) {
  for label in labels { tab.click(label) }
}

pub fn go_to(tab: BrowserTab, level: Level) {
  tab.click(css("button.level"))
  tab.click(level.title)
}

// Types in the box and presses Go, and leaves any question open.
pub fn go_to_deal(tab: BrowserTab, typed: Str) {
  tab.click(css("button.deal"))
  tab.type("Deal number", typed)
  tab.click("Go")
}

pub fn deal(tab: BrowserTab) -> Text { tab.texts(css("button.deal")).join("") }

// The totals that the walls ask for, in the same order as the net's faces.
pub fn targets(tab: BrowserTab) -> List<Int> {
  tab.texts(css(".walls .sum")).filter_map(sum => (try sum.cut('/').1).trim().to_int())
}

pub fn solve_corner(tab: BrowserTab) {
  click_all(tab, ["Die 2", "Layer 2, B2", "Roll up", "Roll left"])
}

// The foot of the Stairs, and how die 4 lies there in the answer to the first deal.
pub const foot = "Layer 1, A1"
pub const right_way = [2, 7, 0, 2, 6, 4]

pub fn set_foot_rightly(tab: BrowserTab) { set_die(tab, 4, foot, right_way) }

pub fn open_level(level: Level) -> BrowserTab {
  tab = open_tab("/")
  tab.set_reduced_motion(true)
  go_to(tab, level)
  tab
}

// The numbers of a die in the tray, in the same order as the net's.
pub fn faces_in(tab: BrowserTab, die: Str) -> List<Int> {
  description_of(tab, die).bytes.filter_map(byte => byte.to_digit(10)).map(digit => Int(digit))
}

// Where each face comes from after a roll, while the south wall is in front.
const rolls = [("Roll up", [3, 2, 0, 1, 4, 5]), ("Roll left", [0, 1, 5, 4, 2, 3])]

// Rolls the chosen die with the buttons until it has these numbers.
fn roll_to(tab: BrowserTab, wanted: [Int]) {
  var routes: List<(List<Int>, List<Text>)> = [(net(tab), [])]
  for at in 0..200 {
    (faces, buttons) = copy routes[at]
    if faces == wanted { return click_all(tab, buttons) }
    for (button, sources) in rolls {
      routes.push((sources.map(from => faces[from]), buttons + ["{button}"]))
    }
  }

  panic("the die can't lie like that")
}

// Rolls a die from the tray in the hand, and then sets it. Its number is the one on the page.
pub fn set_die(tab: BrowserTab, number: Int, slot: Str, faces: [Int]) {
  tab.press("escape")
  tab.click("Die {number}")
  roll_to(tab, faces)
  tab.click(slot)
}

// Fills the empty slots of a deal as its answer has them.
pub fn finish_by_hand(tab: BrowserTab, level: Level, number: u32 = 1) {
  answer = dealer.deal(level, number).answer
  for slot, occupant in answer.occupants {
    (die, name) = (occupant else continue, words.slot_name(answer.puzzle.shape, slot))
    if state_of(tab, name) != "vacant" { continue }
    set_die(tab, die + 1, name, Side.all.map(side => Int(answer.die_shows(die, side))))
  }
}
