// What the map, the tray and the advice show of cross-outs.
import random
import test_tabs { BrowserTab, css }
import ./driver {
  click_all, description_of, faces_in, finish_by_hand, foot, marks_on, net, open_level, right_way,
  set_die, set_foot_rightly, state_of, status,
}
import ./game/guessing { Memory, Walk }
import ./game/play { Index, Play }
import ./game/words
import ./puzzles/dealer
import ./puzzles/levels { Level }
import ./rules/fit
import ./rules/model { Model }
import ./rules/side { Side }
import ./saves { plant_game }
import ./saving/saved_game { SavedGame }

with test_tabs

// On the first deal of the Stairs, dice 4 and 6 each fit the foot in one way. This is die 6's.
const wrong_way = [2, 7, 5, 1, 6, 0]

// The numbers of the dice that have a cross in the tray.
fn crosses(tab: BrowserTab, dice: [Int] = [2, 4, 5, 6]) -> List<Int> {
  dice.filter(die => tab.count(css("[aria-label='Die {die}'] .cross")) == 1)
}

fn counts(tab: BrowserTab) -> List<Text> {
  [foot, "Layer 2, B1", "Layer 2, A1", "Layer 3, A1"].map(slot => marks_on(tab, slot).0)
}

fn guess_wrongly() -> BrowserTab {
  tab = open_level(:stairs)
  set_die(tab, 6, foot, wrong_way)
  tab.click("Guess")
  tab
}

fn cross_out_both_ways() -> BrowserTab {
  tab = guess_wrongly()
  tab.click("Back out")
  set_foot_rightly(tab)
  click_all(tab, ["Guess", "Back out"])
  tab
}

test "a guess that's backed out of is crossed out on the map, in the tray and in the advice" {
  tab = guess_wrongly()
  expect marks_on(tab, foot) == ("", "1") and tab.is_disabled("Guess")
  expect state_of(tab, "Layer 2, B1") == "hopeless"
  tab.click("Back out")
  expect faces_in(tab, "Die 6") == wrong_way and crosses(tab) == [6]
  expect description_of(tab, "Die 6").ends_with(", crossed out")
  expect tab.count(css(".plan .hopeless")) == 0
  expect tab.attribute(foot, "aria-pressed") == "true" and marks_on(tab, foot) == ("1", "")
  expect status(tab) == ["2 dice fit here, in 2 ways. 1 way is crossed out."]
  tab.click("Layer 2, A1")
  expect crosses(tab) == []
}

test "a guess that's kept stays where it is, with nothing crossed out" {
  tab = guess_wrongly()
  tab.click("Keep")
  expect net(tab) == wrong_way and description_of(tab, foot) == "filled"
  click_all(tab, ["Take out", "Die 6", foot])
  expect marks_on(tab, foot) == ("2", "") and crosses(tab) == []
}

test "a slot whose every way is crossed out isn't hopeless, and hints take no notice" {
  set_time_limit(2m)
  tab = cross_out_both_ways()
  expect marks_on(tab, foot) == ("0", "") and crosses(tab) == [4, 6]
  expect status(tab) == ["2 dice fit here, in 2 ways. Every way is crossed out."]
  expect tab.count(css(".plan .hopeless")) == 0
  click_all(tab, ["Hint", "Hint", "Hint", "Hint", foot])
  expect net(tab) == right_way and tab.count(css(".victory .silver")) == 1
}

test "Undo brings back what Start over cleared, and a crossed-out way can still win gold" {
  set_time_limit(2m)
  tab = cross_out_both_ways()
  tab.click("Start over")
  expect counts(tab) == ["2", "2", "", ""]
  tab.click("Undo")
  expect marks_on(tab, foot) == ("0", "")
  set_foot_rightly(tab)
  expect status(tab) == ["This way was crossed out."]
  finish_by_hand(tab, :stairs)
  expect tab.count(css(".victory .gold")) == 1
}

test "an inner guess's cross-out lapses with the outer guess's die, and returns with it" {
  set_time_limit(2m)
  (tab, above) = (open_level(:stairs), "Layer 2, A1")
  set_foot_rightly(tab)
  tab.click("Guess")
  expect marks_on(tab, above) == ("3", "")
  set_die(tab, 2, above, [5, 2, 6, 3, 5, 0])
  tab.click("Guess")
  expect marks_on(tab, above) == ("", "2")
  tab.click("Back out")
  expect marks_on(tab, above) == ("2", "") and crosses(tab) == []
  expect marks_on(tab, foot) == ("", "1")
  click_all(tab, ["Back out", above])
  expect status(tab) == ["4 dice fit here, in 88 ways. Try one, or look for a tighter slot."]
  expect marks_on(tab, foot) == ("1", "")
  set_foot_rightly(tab)
  expect marks_on(tab, above) == ("2", "")
}

// Sets a die in a way that fits a slot, guesses it, and most often backs out.
fn try_a_fit(edit walk: Walk, slot: Int, edit rng: random.Rng) {
  tried = rng.choice(fit.fits(walk.play.board, slot)) else return
  walk.step(:drop(Index(tried.die), Index(slot)))
  while walk.play.can_roll() and walk.play.board.poses[tried.die] != tried.pose {
    walk.step(:roll(Side.all[rng.below(6)]))
  }

  walk.step(:guess)
  if rng.below(3) > 0 { walk.step(:back_out) }
}

// The dice of a slot's fitting ways by the model, each with whether that way is crossed out.
fn ways_at(memory: Memory, slot: Int) -> List<(Int, Bool)> {
  board = memory.board
  crossed = memory.crossed().filter(way => way.slot == slot).map(way => {
    (way.die, Side.all.map(side => Int(board.puzzle.dice[way.die].shows(way.pose, side))))
  })

  Model.of(board)
    .fits(slot)
    .map(((at, faces)) => { (board.tray()[at], crossed.has((board.tray()[at], faces))) })
}

fn check_page(tab: BrowserTab, memory: Memory) {
  board = memory.board
  for slot in board.empty_slots() {
    (name, ways) = (words.slot_name(board.puzzle.shape, slot), ways_at(memory, slot))
    left = ways.count(way => not way.1)
    guess = memory.standing.find_where(it => it.slot == slot).map(at => "{at + 1}") else ""
    expect marks_on(tab, name) == (if ways.is_empty() or left > 9 { "" } else { "{left}" }, guess)
    expect (state_of(tab, name) == "hopeless") == ways.is_empty()
    if not memory.failed.any(it => it.slot == slot) { continue }

    tab.click(name)
    spent = board.tray().filter(die => ways.has((die, true)) and not ways.has((die, false)))
    expect crosses(tab, dice: board.tray().map(die => die + 1)) == spent.map(die => die + 1)
    told = tab.texts(css(".note-crossed")).map(note => note.split_text(". ")[1].cut(' ').0)
    crossed = ways.size - left
    expect told == if crossed == 0 { [] } else if left == 0 { ["Every"] } else { ["{crossed}"] }
  }
}

test "on every level, the counts, the crosses and the advice show what the model finds" {
  set_time_limit(5m)
  level = each(Level.all)
  tab = open_level(level)
  var walk = Walk(Play(dealer.deal(level, 1))), rng = random.new(level.number())
  for _ in 0..3 {
    for _ in 0..4 {
      board = copy walk.play.board
      tightest = board.empty_slots().min_by(slot => fit.fits(board, slot).size)
      if tightest is some(slot) and not fit.fits(board, slot).is_empty() {
        try_a_fit(edit walk, slot, edit rng)
      } else {
        walk.step(if walk.play.has_guess() { :back_out } else { :undo })
      }
    }

    plant_game(tab, level, SavedGame.of(walk.play, 1))
    tab.press("escape")
    check_page(tab, walk.memory())
  }
}
