// What the page makes of a save that it can't read, or can read only in part.
import test_tabs { BrowserTab, css, open_tab }
import ./driver { click_all, deal, go_to, go_to_deal, solve_corner, star, state_of, tray, verdict }
import ./saves { open_on, plant_text, replaced_text }

with test_tabs

const notice = "Your saved games couldn't be read."

fn save_with(entry: Str) -> Text {
  `{"level":"slab","levels":[["corner",{"medal":"gold"}],`
    + entry
    + `,["slab",{"game":{"deal":7}}]]}`
}

fn place(tab: BrowserTab) -> Text { "{tab.texts(css("button.level")).join("")}, {deal(tab)}" }

test "an entry that can't be read costs no other level its game or star" {
  set_time_limit(2m)
  tab = open_on(save_with(each(`["step",null]`, `["step","x"]`, `["step"]`, "7")))
  for _ in 0..2 {
    expect place(tab) == "3. Slab, Deal 7" and not tab.is_visible(notice)
    expect star(tab, :corner) == "Built without a hint" and star(tab, :step) == "Not built yet"
    tab.click("Hint")
    tab.reload()
  }

  go_to(tab, :step)
  expect deal(tab) == "Deal 1"
}

test "a count of hints that can't be read costs no other deal its hints" {
  set_time_limit(2m)
  record = `{"game":{"deal":7,"hints_used":1},"medal":"silver","other_hints":[[1,2],[9,"x"],[3,4]]}`
  tab = open_on(`{"level":"slab","levels":[["slab",` + record + "]]}")
  expect place(tab) == "3. Slab, Deal 7" and not tab.is_visible(notice)
  expect star(tab, :slab) == "Built with hints"
  for (number, hints) in [(7, 4), (1, 5), (9, 3), (3, 7)] {
    if number != 7 { go_to_deal(tab, "{number}") }
    click_all(tab, ["Hint", "Hint", "Hint"])
    expect verdict(tab) == "Slab built With {hints} hints."
  }
}

test "a save that can't be read at all starts afresh, and the page says so until it's dismissed" {
  set_time_limit(2m)
  whole = save_with(`["step",null]`)
  damaged = each(whole[..whole.size - 1], "", "null", `{"levels":7}`, `{"levels":null}`)
  tab = open_on(damaged, area: each(:unsent, :local))
  expect place(tab) == "1. Corner, Deal 1" and tab.is_visible(notice)
  tab.click("Hint")
  test_tabs.wait(1m)
  expect tab.is_visible(notice)
  tab.click("Dismiss")
  tab.reload()
  expect star(tab, :corner) == "Built with hints" and not tab.is_visible(notice)
}

test "a first visit has no notice" { expect not open_tab("/").is_visible(notice) }

test "a save that holds only the name of an unknown level opens Corner, with no notice" {
  tab = open_tab("/")
  plant_text(tab, `{"level":"castle"}`)
  tab.reload()
  expect tray(tab) == ["141807"] and not tab.is_visible(notice)
}

test "a level that this version doesn't know costs no other level its star" {
  tab = open_tab("/")
  levels = `[["step",{"medal":"gold"}],["castle",{"medal":"silver"}]]`
  plant_text(tab, `{"level":"castle","levels":` + levels + "}")
  tab.reload()
  solve_corner(tab)
  tab.reload()
  tab.click("1. Corner")
  expect tab.is_visible("2 of 12 built") and state_of(tab, "Step") == "Built without a hint"
  expect replaced_text(tab).contains(levels)
}
