import test_tabs { css, open_tab, wait }
import ../driver { block, click_all, face_point, go_to, is_painted, net, status }

with test_tabs

test "the walls count the exposed pips as a die goes in and is rolled" {
  tab = open_tab("/")
  expect tab.texts(css(".walls button")) == [
    "Top 7 / 15 1 face left",
    "Bottom 16 / 16 ✓ done",
    "North 12 / 12 ✓ done",
    "South 14 / 14 1 face left",
    "East 12 / 13 1 face left",
    "West 10 / 10 ✓ done",
  ]

  // The die shows 1 on top, 8 to the south and none to the east. Its other faces are hidden.
  click_all(tab, ["Die 2", "Layer 2, B2"])
  expect tab.texts(css(".walls .sum"))
    == ["8 / 15", "16 / 16", "12 / 12", "22 / 14", "12 / 13", "10 / 10"]
  expect tab.texts(css(".walls .remark"))
    == ["7 short", "✓ done", "✓ done", "8 over", "1 short", "✓ done"]
  expect status(tab) == ["3 pairs of faces disagree. Roll the die, or try another."]

  click_all(tab, ["Roll up", "Roll left"])
  expect tab.texts(css(".walls .remark")).all(remark => remark == "✓ done")
  expect status(tab) == ["Every face agrees, and every wall shows its total."]
}

test "pointing at a wall's total lights its faces, and a click turns to it" {
  tab = open_tab("/")
  wait(2s)

  // Neither of these faces has a pip in the middle.
  (south, east) = (face_point(tab, :corner, 3, :south), face_point(tab, :corner, 1, :east))
  before = [south, east].map(point => tab.color_at(block(), point.x, point.y))
  tab.hover(css(".wall-south"))
  after = [south, east].map(point => tab.color_at(block(), point.x, point.y))
  expect after[0].r < before[0].r - 30 and after[1] == before[1]

  // From behind, the 3 on the north of the second slot is at the bottom left.
  tab.click(css(".wall-north"))
  wait(2s)
  expect driver.front(tab) == "North"
  expect is_painted(tab, face_point(tab, :corner, 2, :south), (29, 91, 216))
}

test "an arch's walls count the faces inside it" {
  tab = open_tab("/")
  go_to(tab, :arch)
  for _ in 0..4 { tab.click("Hint") }
  var totals = [0; 6]
  for (slot, exposed) in [
    ("Layer 1, A1", "-BNSEW"),
    ("Layer 1, C1", "-BNSEW"),
    ("Layer 2, A1", "--NSEW"),
    ("Layer 2, C1", "--NSEW"),
    ("Layer 3, A1", "T-NS-W"),
    ("Layer 3, B1", "TBNS--"),
    ("Layer 3, C1", "T-NSE-"),
  ] {
    tab.click(slot)
    for side, pips in net(tab) {
      if exposed[side] != '-' { totals[side] += pips }
    }
  }

  expect tab.texts(css(".walls .sum")) == totals.map(total => "{total} / {total}")
}
