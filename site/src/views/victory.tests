import test_tabs { css }
import ../driver { open_level, verdict }

with test_tabs

test "the last level has no next, and offers the list of levels instead" {
  set_time_limit(2m)
  tab = open_level(:monolith)
  for _ in 0..15 { tab.click("Hint") }
  expect verdict(tab) == "Monolith built With 15 hints."
  expect tab.texts(css(".victory button")) == ["Again with new dice", "Choose a block"]
  tab.click("Choose a block")
  expect tab.is_visible("1 of 12 built")
}
