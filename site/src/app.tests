import test_tabs { open_tab, role }

with test_tabs

test "the block is drawn on a clear canvas" {
  tab = open_tab("/")
  block = role(:img, "The block")
  box = tab.bounding_box(block)
  expect tab.color_at(block, box.width / 2.0, box.height / 2.0).a == 255
  expect tab.color_at(block, 2.0, 2.0).a == 0
}
