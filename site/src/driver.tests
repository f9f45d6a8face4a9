// Steps and questions that the page tests share.
import test_tabs { BrowserTab, TestColor, css, role }
import ./puzzles/levels { Level }
import ./rules/shape { Shape }
import ./rules/side { Side }
import ./space/camera { Angle }
import ./space/layout { Layout }
import ./space/vector { Point, toward }

pub fn block() -> Text { role(:img, "The block") }

// Where the middle of a slot's face is on the canvas, while the block is closed and hasn't been
// turned.
pub fn face_point(tab: BrowserTab, level: Level, slot: Int, side: Side) -> Point {
  box = tab.bounding_box(block())
  layout = Layout(Shape(level.plan), Angle {}, 1.0, Point { x: box.width, y: box.height })
  layout.camera.project(layout.centers[slot] + toward(side) * 0.49)
}

pub fn click_block(tab: BrowserTab, point: Point) {
  tab.point_at(block(), point.x, point.y)
  tab.pointer_down()
  tab.pointer_up()
}

pub fn tray(tab: BrowserTab) -> List<Text> {
  tab.texts(css(".tray button")).map(it => it.replace(" ", ""))
}

pub fn state_of(tab: BrowserTab, slot: Str) -> Text {
  tab.attribute(slot, "aria-description") else panic("every slot is described")
}

// Whether a point of the canvas is within a little of a color.
pub fn is_painted(tab: BrowserTab, point: Point, color: (Int, Int, Int)) -> Bool {
  TestColor { r, g, b, .. } = tab.color_at(block(), point.x, point.y)
  (r - color.0).abs() + (g - color.1).abs() + (b - color.2).abs() < 24
}

// The pips in the net, in the order top, bottom, north, south, east, west.
pub fn net(tab: BrowserTab) -> List<Int> {
  Side.all.map(side => tab.count(css(".face-{side.name} .shown circle")))
}

// The tags in the net, in the same order.
pub fn needs(tab: BrowserTab) -> List<Text> {
  Side.all.map(side => tab.texts(css(".face-{side.name} .need")).join(""))
}

pub fn status(tab: BrowserTab) -> List<Text> { tab.texts(css(".notes p")) }

pub fn click_all(tab: BrowserTab, labels: [Str]) {
  for label in labels { tab.click(label) }
}

pub fn go_to(tab: BrowserTab, level: Level) {
  tab.click(css("button.level"))
  tab.click(level.title)
}

pub fn solve_corner(tab: BrowserTab) {
  click_all(tab, ["Die 2", "Layer 2, B2", "Roll up", "Roll left"])
}
