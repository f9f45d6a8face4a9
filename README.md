# The Block of Dice

This is a puzzle for a browser. Each die still has its 21 pips, but they've wandered, so a face may
have none or nine. You roll the dice and set them in a block, so that **faces that touch show the
same number** and **each outer wall adds up to its total**. There are twelve levels, from a cube's
last corner through stairs and arches to a block of 27, and each can be dealt again with new dice.

## Start the page

You need Stet, and Node 22.15 or later. Run this in the project's folder, and open
http://127.0.0.1:8080.

    stet run --watch

## Build the first block

A first visit opens deal 1 of Corner, a cube that lacks one die.

1. Press **Die 2**, the only die in the tray below the block.
2. Press **Layer 2, B2**, the only empty square on the map of the layers. The die drops in, and the
   page says "3 pairs of faces disagree. Roll the die, or try another."
3. Press **Roll up**, the ↑ button above the large die.
4. Press **Roll left**, the ← button. The page says "Corner built" and "Without a hint.", and you
   have a gold star.

You can also choose the slot first, or drag a die to it. The map reaches buried slots by a click, a
drag or the keyboard. The arrow keys, Q, E and a swipe roll a die too, and the unfolded die shows
what each side of its slot needs. Drag the block to look round it, or click a wall's total to face
that wall. **Explode** opens the block, and labels the faces that disagree. **Help** has the other
keys.

## What's proved, and what's only tested

### Proved

The three rules of [SPEC.md](SPEC.md) are proved for a block of any shape, up to eight dice each
way.

1. **A die has only its 24 real orientations, and is never mirrored.** A roll turns just the chosen
   die, by a quarter turn.
2. **A wall's total counts exactly the exposed pips.** It's also called over or out of reach exactly
   when it is.
3. **An empty slot is called hopeless exactly when no remaining die fits it in any orientation.** So
   no slot is hopeless while the block can be finished by adding dice.

These are proved too, in the words of [the rules](#the-rules) below.

- **The judge.** A block counts as solved exactly when it's full, its touching faces agree and its
  six totals are met. Just the pairs of faces that disagree are listed, each once. What a slot needs
  of each face is just what it takes to fit.
- **The deals.** No deal has a second solution. A deal's number is read from the trimmed text as the
  rules say, and the next number is right. A deal that's gone to is the dealer's for that level and
  number, with nothing left of any game but its hints.
- **Leaving a deal.** New dice and Go open another deal only after a yes, or after finding that
  there's nothing to lose. That finding is right.
- **The moves.** No move or resumed save, however damaged, puts a die in two slots or moves a given
  one.
- **Hints and stars.** A hint brings one slot of an unfinished block a move nearer to the answer,
  and sets no other back. It moves no die in a block that could be finished as it stood. Each hint
  adds one to the game's count, and no other move changes that. A solved game earns gold if the
  count is 0, and otherwise silver, so a deal with a saved hint can't earn gold.
- **Guesses.** Guess, Back out and Keep do to the dice, guesses and cross-outs what the rules say,
  and Guess is allowed just when they say. Choosing, setting, rolling, taking out and hints leave
  guesses and cross-outs alone, and finishing or starting over clears them. A cross-out counts just
  when it should, and the ways left for a slot and the dice due a cross are right. No guess or
  cross-out changes a hint, a hopeless slot or whether a block is solved.
- **Saving.** A saved game comes back with the same deal, dice, guesses, cross-outs and hints (up to
  four billion), if the save is read just as it was written. Adding a game to the save lowers no
  star or count of hints, and changes no other deal's count or other level's game. Nor does it
  replace a game that the tab hasn't seen. Merging moves that had no room keeps the better star,
  both tabs' hints and the right game, and changes no other level. All this goes by the save as it
  was just read, so it doesn't cover a damaged save, or two tabs that save at the same instant.

### Checked on every deal

The dealer checks that each die has 21 pips, that no two are alike and that the deal has a solution,
and tries again if not. It's proved that "alike" covers any two dice that could be rolled to match.

### Only tested

The proofs don't say that the code always finishes, or never panics. Only the one about leaving a
deal reaches the page's controls and state. So all of these are only tested.

- **What the proofs trust.** A few lines say which cells touch, and which number a face has. On all
  twelve levels, the judge, the fits and the dealer's answer are compared with a plain model.
- **The dealer.** It finishes, and a number always gives the same deal. The first 20 deals of each
  level are pinned, and so is the highest that a save can name.
- **What the page shows.** On every level, the map, the totals, the tray, the advice, the counts of
  ways and the canvas's signs and labels are compared with plain models, apart from signs that may
  overlap. The unfolded die, the drawn pips and clicks on dice are tested on the first level and the
  largest. Other tests cover the wording, and the outline of a buried slot.
- **What the controls do.** The mouse, a finger and the keys make the move that was meant. Undo and
  Redo bring back the right dice, guesses and cross-outs, and a hint picks the right slot first. The
  box opens the deal that was typed, a yes gives up only the game that was asked about, and changing
  levels loses no game.
- **The browser's save.** Each move is saved and outlasts a reload, and tabs follow each other.
  Hints are counted through random visits in two tabs, and while the storage fills and clears. Older
  and damaged saves are read as far as they can be. The save is in the storage that outlasts a
  crash, though a real crash was only tried by hand.
- **The layout.** From any angle, a click on an empty slot's marker chooses it. In a window at least
  320 pixels wide, no label or guess's number covers another or a warning sign. The controls and
  "Deal 999999" fit at 360×640, where the tray scrolls, and the Monolith's tray fits at 1280×800.
  High contrast is checked by its pixels, in Chromium's emulation.

Nothing tests how the sounds sound, or how the confetti and the threads between dice look.

## The rules

### Dice and walls

- A die has only its 24 real orientations, and no two dice are numbered alike. The gray dice are
  given, and never move.
- A wall is every exposed face that looks one way. So each tread of a stair is in the top wall, the
  inner sides of an arch are in the east and west walls, and the bottom wall has the faces on the
  table and those under an arch. A face that looks at an empty slot isn't exposed.
- A die *fits* a slot if it agrees with the dice that it touches, and leaves each of its walls
  neither over its total nor out of reach with nines in the other gaps. It may be set where it
  doesn't fit.
- An empty slot is *hopeless* if no die in the tray or the hand fits it, in any orientation. A block
  that has no warning may still be a dead end.
- Every puzzle has exactly one solution.

### Hints, stars and Undo

- A hint makes one move toward the solution, and does nothing to a finished block.
- A block earns a gold star if its deal has never had a hint, and otherwise a silver one. No later
  game lowers a star.
- A hint stays with its level and deal, and counts against no other. Hints add up over all visits,
  in any tab and through reloads. Undo, Start over, Back out and leaving the deal forgive none.
- Undo goes back 1,000 moves, and Start over is one of them. It isn't saved, so it's emptied when
  the page is reloaded, or the level or the deal is left.

### Guesses and cross-outs

A *way* is one die, in one slot, lying one way round. When no move is forced, you can try one.

- **Guess** (G) marks the way that the chosen slot's die lies, fitting or not. It needs a player's
  die in an unfinished block, and a slot that has no guess. Guesses nest, and are numbered from 1 on
  the map and the block. A guess stays as marked, whatever is moved afterward.
- **Back out** (B) ends the latest guess. Every die, in the tray too, returns to where and how it
  lay at the marking, except that the guessed die goes to the tray, lying as marked. That way is
  crossed out, and its slot is chosen.
- **Keep** (K) ends the latest guess, and neither moves nor crosses out anything.
- Each of the three is one step of Undo and Redo, which restore guesses and cross-outs too. None
  counts as a hint. Start over, leaving the deal and finishing the block clear both.
- A cross-out is in force only while all the other dice that were in the block at the marking are in
  the same slots, lying the same way. It lapses when one moves, and returns when all are back.
- Cross-outs are the player's opinion, and may be wrong. Neither they nor guesses change where a die
  may be set, which slots are hopeless, what a hint does, or whether a block is solved.

### What the page shows

- The chosen slot is outlined in gold, through any dice that are in front of it.
- On the map, an empty slot shows how many ways fit and aren't crossed out, if that's nine or fewer.
  A hopeless slot shows its warning instead.
- When an empty slot is chosen, the advice says how many of its fitting ways are crossed out, and
  the tray puts a cross on each die that fits there only in crossed-out ways. When the chosen slot's
  die lies in a crossed-out way, the advice says so. No warning or hint crowds out either note.
- In a high-contrast theme, the map goes by shape. An empty slot is hollow, a given die is striped,
  and yours is solid. A hopeless slot has a double edge and a !, a die that disagrees is round with
  a ≠, and the chosen slot has a ring. A gold star is solid, and a silver one is hollow.

### Deals

- A level and a number give the same puzzle, however the player got there. The number is beside the
  level's name, as in **Deal 1**, and pressing it opens a box to type another.
- The box takes a whole number from 1 to 999999, in the digits 0 to 9. Spaces around it and zeros in
  front are ignored. Anything else is refused, and the box stays open. Enter is Go, Escape is
  Cancel, and no key in the box plays the game.
- Go closes the box, and opens that deal of the same level unless it's already open. New dice and
  Again with new dice go on to the next number, and 1 follows 999999.
- Each level keeps one game. So a deal starts afresh even if it has been played before, with its
  dice as dealt. Going to it changes no star, and no other level's game.
- New dice and Go ask first if an unfinished block has a die that isn't as dealt, a guess or a
  cross-out. Moves that only Undo or Redo could bring back don't count. The question names the deal
  that's being left, and says that its moves will be lost. Start over doesn't ask.
- A refused number, Cancel or a declined question changes nothing.
- If the level's game is no longer as it was when the question was asked, by another tab's move or
  its change of deal, a yes only closes the question. The game is its deal, its dice, its guesses
  and cross-outs, and its count of hints. So a roll that's been undone is no change, but a hint is.

### Saving

- The browser keeps each level's game and star, even through a crash.
- An older save opens at the deal that it had, even one that the box wouldn't take, and then 1 is
  next. It keeps the hints of the games that it holds. One from before guesses opens with no guesses
  or cross-outs.
- An entry of the save that can't be read costs only itself, and the other games, hints and stars
  are kept. But if the save can't be read at all, as when it's cut short or isn't JSON, they're all
  lost. The page then says "Your saved games couldn't be read.", and starts afresh, or from what an
  older version left in its own save.
- When there's no room to save, the page says so, and the game goes on. Once there's room, every
  move and star is saved again, and what other tabs have saved meanwhile is kept.
- Moves that were made with no room are only in their tab, and are lost with their hints and stars
  if it's closed or reloaded first. Its next move or change of level that has room saves them all.
  But if another tab has saved a game on their level meanwhile, even just by choosing it for the
  first time, that game takes their place. Their hints and star are still kept.

### Tabs

- Two tabs on one level follow each other's moves, guesses, cross-outs and changes of deal.
- If a tab has missed some, its own next move is dropped and it catches up. A dropped move earns no
  star, even if it would have won. Missing a move on another level costs nothing.
- All twelve levels share one save, and a browser has no lock on it. So if two tabs save within a
  few milliseconds, one's move, hint or star can be lost, even on different levels.

## Known limits

- A finger's drag that sets off sideways picks up no die.
- West's tooltip can take a click that's meant for Explode.
- A drag with the right button rolls the chosen die.
- On a phone, Close up can hide a label.
- At 320 pixels, a finished block's buttons can run off the screen.
- Following another tab's move empties Undo.
- Stet's pages are experimental, and this one has only been tried in Chromium.

## The code

    stet test       # runs the tests, which need Chromium. --scripts adds those in test/
    stet prove      # proves the claims
    stet release    # writes the site to site/dist

| In site/src | |
|-|-|
| rules/ | Dice, boards, the judge, the hopeless slots, guesses and cross-outs |
| puzzles/ | The levels, the deals' numbers, and the dealer and solver that make their puzzles |
| game/ | Moves, hints, advice, changing the level or the deal, and the page's state |
| saving/ | Stars, the save, reading and merging it, and keeping it in the browser |
| space/ | The camera, the layout, picking and animation |
| paint/ | Drawing on a canvas |
| views/ | The markup, with its styles and page tests |

The page tests of saving are at the top of site/src, with a file for each rule. All page tests share
the helpers in driver.tests and saves.tests. The two models are in rules/model.tests and
game/guessing.tests, and have to stay apart from the code that they check.

A saved game has only its deal's number, so a change to the dealer or to a level changes the dice in
people's saved games, and in the deals that they've shared. The pinned deals in puzzles/dealer.tests
are there to catch that.

The page uses Stet's look, icons, dialogs, toasts, tooltips, shortcuts, gestures and undo. It leaves
out these parts:

- extra/zoomable pans a flat picture, and this block has to turn in space.
- extra/sortable moves rows between lists, and a die is dropped on a canvas.
- The advice isn't in toasts, since a warning has to stay for just as long as it's true.
- extra/data_table would have nothing to sort or filter in the six totals, which are buttons.
