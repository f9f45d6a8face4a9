// What the page makes of a save that an older version wrote.
import test_tabs { open_tab }
import ./driver { deal, go_to_deal, solve_corner, star, state_of, targets, verdict }
import ./puzzles/dealer
import ./rules/side { Side }
import ./saves { open_on, plant_text }

with test_tabs

test "an older version's stars and games are carried over, and don't undo later moves" {
  levels = `[["slab",{"medal":"gold"}],["step",{"game":{"deal":7,"hints_used":4}}]]`
  tab = open_on(`{"level":"step","levels":` + levels + "}", area: :local)
  tab.click("Hint")
  tab.reload()
  tab.click("Hint")
  expect verdict(tab) == "Step built With 6 hints."
  tab.click("2. Step")
  expect state_of(tab, "Slab") == "Built without a hint"
}

// What Hint and Undo on Corner left, when a save held only the hints of each level's latest game.
const older_save = """
  \{"level":"corner","levels":[["corner",\{"game":\{"deal":1,"dice":[
  \{"slot":3,"pose":\{"top":"bottom","south":"south"}},\{"pose":\{"top":"top","south":"south"}},
  \{"slot":1,"pose":\{"top":"bottom","south":"west"}},
  \{"slot":2,"pose":\{"top":"bottom","south":"east"}},
  \{"slot":6,"pose":\{"top":"top","south":"west"}},
  \{"slot":5,"pose":\{"top":"bottom","south":"east"}},
  \{"slot":4,"pose":\{"top":"east","south":"bottom"}},
  \{"slot":0,"pose":\{"top":"bottom","south":"south"}}],
  "trail":\{"guesses":[],"cross_outs":[]},"hints_used":1},"medal":"silver"}]]}
  """

test "an older save keeps the hints of the games that it holds" {
  tab = open_on(older_save, area: each(:unsent, :local))
  for typed in ["2", "1"] { go_to_deal(tab, typed) }
  solve_corner(tab)
  expect verdict(tab) == "Corner built With 1 hint." and star(tab, :corner) == "Built with hints"
}

test "an older save opens at the deal that it had, even one that can't be typed" {
  (number, next) = each((7, 8), (0, 1), (1_000_000, 1), (4_294_967_295, 1))
  tab = open_tab("/")
  levels = `[["step",{"game":{"deal":` + "{number}" + "}}]]"
  plant_text(tab, `{"level":"step","levels":` + levels + "}")
  tab.reload()
  puzzle = dealer.deal(:step, number).start.puzzle
  expect deal(tab) == "Deal {number}"
  expect targets(tab) == Side.all.map(side => Int(puzzle.target(side)))
  tab.click("New dice")
  expect deal(tab) == "Deal {next}"
}
