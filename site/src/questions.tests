// A yes to New dice or Go gives up only the game that was asked about.
import test_tabs { css, open_tab }
import ./driver { click_all, deal, go_to_deal, open_level, tray }

with test_tabs

type Meanwhile = leaves_and_comes_back | takes_a_hint | nothing

test "a yes only closes the question if another tab has played on, even on the same deal" {
  set_time_limit(2m)
  (asked, other) = (open_level(:slab), open_tab("/"))
  asked.click("Hint")
  go_to_deal(asked, "9")
  meanwhile: Meanwhile = each(:leaves_and_comes_back, :takes_a_hint, :nothing)
  if meanwhile == :leaves_and_comes_back {
    go_to_deal(other, "3")
    other.click("Go to deal 3")
    go_to_deal(other, "1")
    click_all(other, ["Hint", "Hint"])
  }

  if meanwhile == :takes_a_hint { other.click("Hint") }
  asked.click("Go to deal 9")
  expect asked.count(css("dialog[open]")) == 0
  for tab in [asked, other] {
    expect (deal(tab), tray(tab).size)
      == if meanwhile == :nothing { ("Deal 9", 3) } else { ("Deal 1", 1) }
  }
}
