# The Block of Dice

A puzzle on a 2D canvas. Each die still has its 21 pips, but they've wandered, so a face may have
none or nine. Roll the dice and set them in a block, so that **faces that touch show the same
number** and **each outer wall adds up to its total**. There are twelve shapes, from a cube's last
corner through stairs and arches to a block of 27, and each can be dealt again with new dice.

It's written in Stet, whose pages are experimental. It has only been tried in Chromium.

    stet run --watch    # serves it at http://127.0.0.1:8080, with Node 22.15 or later
    stet test           # runs the tests, which need Chromium. --scripts adds the one in test/
    stet prove          # proves the claims
    stet release        # writes the site to site/dist

## Playing

- Choose a die and a slot, in either order, or drag the die there. The map of the layers reaches
  the slots that are buried, by a click, a drag or the keyboard.
- Roll the die with the buttons, the arrow keys, Q and E, or a swipe. The unfolded die beside the
  block shows what each side of its slot needs.
- Drag the block to look round it. **Explode** opens it, and labels the faces that disagree.
- The chosen slot is outlined in gold, through any dice that are in front of it.
- When no move is forced, set a die and press **Guess** (G). If it leads nowhere, **Back out** (B)
  and try another way. **Keep** (K) just takes the mark off.
- The deal's number is beside the level's name, as in **Deal 1**. Press it to type another, to try
  a friend's puzzle or go back to one that you've left.
- Click a wall's total to look at that wall. **Help** has the other keys.
- In a high-contrast theme, the map goes by shape. An empty slot is hollow, a given die is striped,
  and yours is solid. A hopeless slot has a double edge and a !, a die that disagrees is round with
  a ≠, and the chosen slot has a ring. A gold star is solid, and a silver one is hollow.

## The rules that it keeps

- A die has only its 24 real orientations, and is never mirrored. No two dice are numbered alike.
- A wall is every exposed face that looks one way. So each tread of a stair is in the top wall, the
  inner sides of an arch are in the east and west walls, and the bottom wall has the faces on the
  table and those under an arch. A face that looks at an empty slot isn't exposed.
- A die fits a slot if it agrees with the dice that it touches, and leaves each of its walls neither
  over its total nor out of reach with nines in the other gaps. An empty slot is called hopeless
  only when no die in the tray or the hand fits it, in any orientation. A block that has no warning
  may still be a dead end.
- A die may be set where it doesn't fit. The gray dice are given, and never move.
- Every puzzle has exactly one solution, and a hint makes one move toward it.
- A block earns a gold star if its deal has never had a hint, and otherwise a silver one. Undo,
  Start over and leaving the deal don't forgive a hint, and no later game lowers a star.
- The browser keeps each level's game and star, even through a crash. Undo goes back 1,000 moves,
  and isn't saved.
- An entry of the save that can't be read costs only itself, and the other games, hints and stars
  are kept. But if the save can't be read at all, as when it's cut short or isn't JSON, they're all
  lost. The page then says "Your saved games couldn't be read.", and starts afresh, or from what an
  earlier version left in its own save.
- New dice asks first if an unfinished block has a die that's been rolled or set, a guess or a
  cross-out. Start over doesn't ask. It can be undone until the page is reloaded, or the level or
  the deal is left.
- Two tabs on one level follow each other's moves. If a tab has missed some, its own next move is
  dropped and it catches up. A dropped move earns no star, even if it would have won. Missing a move
  on another level costs nothing.
- When there's no room to save, the page says so, and the game goes on. Once there's room, every
  move and star is saved again, and what other tabs have saved meanwhile is kept.
- Moves that were made with no room are only in their tab, and are lost with their hints and stars
  if it's closed or reloaded first. Its next move or change of level that has room saves them all.
  But if another tab has saved a game on their level meanwhile, even just by choosing it for the
  first time, that game takes their place. Their hints and star are still kept.
- All twelve levels share one save, and a browser has no lock on it. So if two tabs save within a
  few milliseconds, one's move, hint or star can be lost, even on different levels.

### Deals and their numbers

- A level and a number give the same puzzle, however the player got there.
- The box takes a whole number from 1 to 999999, in the digits 0 to 9. Spaces around it and zeros in
  front are ignored. Anything else is refused, and the box stays open. Enter is Go, Escape is
  Cancel, and no key in the box plays the game.
- Go opens that deal of the same level, with its dice as dealt, no guesses or cross-outs, and
  nothing to undo. The number that's already open only closes the box.
- Each level keeps one game, so a deal that has been played before starts afresh too. But its hints
  stay with its level and number. They add up over all visits, in any tab and through reloads, and
  count against no other deal. An older save keeps the hints of the games that it holds.
- Go closes the box, and asks first just when New dice would. Both questions name the deal that's
  being left, and say that its moves will be lost.
- If the level's game is no longer as it was when the question was asked, by another tab's move or
  its change of deal, a yes only closes the question. The game is its deal, its dice, its guesses
  and cross-outs, and its count of hints. So a roll that's been undone is no change, but a hint is.
- A refused number, Cancel or a declined question changes nothing. Going to a deal changes no star,
  and no other level's game.
- New dice and Again with new dice go on to the next number, and 1 follows 999999.
- The deal is saved, and followed by other tabs. An older save opens at the deal that it had, even
  one that the box wouldn't take, and then 1 is next.

### Guesses and cross-outs

A *way* is one die, in one slot, lying one way round.

- **Guess** marks the way that the chosen slot's die lies, fitting or not. It needs a player's die
  in an unfinished block, and a slot that has no guess. Guesses nest, and are numbered from 1 on the
  map and the block. A guess stays as marked, whatever is moved afterward.
- **Back out** ends the latest guess. Every die, in the tray too, returns to where and how it lay at
  the marking, except that the guessed die goes to the tray, lying as marked. That way is crossed
  out, and its slot is chosen.
- **Keep** ends the latest guess, and neither moves nor crosses out anything.
- A cross-out is in force only while all the other dice that were in the block at the marking are in
  the same slots, lying the same way. It lapses when one moves, and returns when all are back.
- On the map, an empty slot shows how many ways fit and aren't crossed out, if that's nine or fewer.
  A hopeless slot shows its warning instead.
- When an empty slot is chosen, the advice says how many of its fitting ways are crossed out, and
  the tray puts a cross on each die that fits there only in crossed-out ways. When the chosen slot's
  die lies in a crossed-out way, the advice says so. No warning or hint crowds out either note.
- Cross-outs are the player's opinion, and may be wrong. Neither they nor guesses change where a die
  may be set, which slots are hopeless, what a hint does, or whether a block is solved.
- Each of the three buttons is one step of Undo and Redo, which restore guesses and cross-outs too.
  None counts as a hint or forgives one.
- Start over, New dice and finishing the block clear both. Both are saved with each level's game,
  and followed by other tabs. An older save opens with none.

## What's proved

These are about the rules, and hold for a block of any shape, up to eight dice each way. That the
page shows the rules' answers, passes on the right move, and saves it and reads it back is only
tested.

**The dice and the judge**

- Every orientation is a true rotation and never a reflection. There are 24, and the list that's
  searched has each of them once. A roll carries every face round by a quarter turn, and turns just
  the chosen die.
- A wall's total is the sum of the pips on just the faces that have no cell beyond them. It's called
  over exactly when it is, and out of reach exactly when nines in all its gaps would fall short.
- Each pair of touching faces that differ is listed once, with its two numbers, and nothing else is.
- A block counts as solved exactly when it's full, all touching faces agree and all six totals are
  met.
- What a slot needs of each face is just what the rule above says about fitting. A slot is hopeless
  exactly when it's empty and no remaining die fits it in any orientation. And if the puzzle can be
  finished by adding dice, no slot is hopeless.

**The deals**

- Every deal has exactly one solution. The dealer searches for a second each time, and it's proved
  that the search can't miss one in a deal that it keeps. That a deal has a solution at all, and
  that every die has 21 pips, is checked at run time, as below.
- Once the spaces around it are trimmed, a text is read as a deal's number exactly when it's all
  digits and comes to between 1 and 999999, and then it's read as that number. Each of those numbers
  can be typed as it's shown.
- The number after a deal's is one more, or 1 from 999999 up.
- A new game of a level and a number has the dealer's puzzle for them, with its dice as dealt, no
  guesses or cross-outs, and nothing to undo or redo. It has just the hints that the save holds for
  that deal.
- A game has something to lose exactly when it's unfinished, and has a die that isn't as dealt, a
  guess or a cross-out. Moves that only Undo or Redo could bring back don't count.
- New dice and Go open another deal only after finding nothing to lose, or being told yes. That they
  open the right deal, and that the game given up is the one that was asked about, is only tested.
  So is that changing levels loses no game. Start over doesn't ask.

**The game**

- No die is in two slots, and the given dice stay as they were dealt. That covers every move,
  including undo, redo, hints and starting over, and any save that's resumed, however damaged.
- On a block that isn't solved, a hint brings one slot a move nearer to the answer, and sets no
  other back. If the block could be finished as it stood, a hint moves no die that's in it. On a
  solved block it does nothing.
- Each hint adds one to the game's count of hints, and no other move changes that count.
- A game earns gold exactly when it's solved with no hint counted, and silver when it's solved with
  some. So a deal for which the save holds a hint can't earn gold, whether it's gone to or resumed.
- A game that's saved comes back the same, if the save is read just as it was written. It has the
  same deal, every die where and how it lay, the same guesses and cross-outs, and the same count of
  hints, up to four billion.
- Adding a game to the save never lowers a star or any deal's count of hints, and changes no other
  deal's count and no other level's game. Nor does it replace a game that differs from the one that
  the tab last saw. That goes by the save as it was just read, so it doesn't cover a damaged save,
  or two tabs that save at the same instant. Either can lose games, hints and stars.
- When what a tab had no room for is added to the save, each level that it played gets the better
  star and both tabs' hints, and has that tab's game unless another has been saved. No other level
  changes. That the page then saves this, and every later move, is only tested.

**Guesses and cross-outs**

- Guess is allowed exactly when the rule above says. It notes the chosen slot's way and every die's
  place and orientation. Neither it nor Keep moves a die or crosses anything out.
- Choosing, setting, rolling, taking out and hints leave every guess and cross-out as it was, unless
  they finish the block. A finished block has none, and nor has one that's been started over.
- Back out ends just the latest guess, and chooses its slot. Every die is then where and how it lay
  at the marking, except that the guessed one is in the tray. That Undo and Redo bring back the
  right guesses to back out of is only tested.
- Back out crosses out that way and no other. The cross-out counts exactly while all the other dice
  that were in the block at the marking are in the same slots, lying the same way.
- The ways that are left for a slot are exactly those that fit and aren't crossed out. A die is
  due a cross exactly when it fits there, and only in crossed-out ways. Counting the ways is only
  tested.
- Which hint is given goes by the dice alone. The claims above about hopeless slots and solved
  blocks are about the dice alone too, so no guess or cross-out can change those.

### What's checked at run time

Three claims hold because the dealer checks what it has made, and tries again if the check fails:
that each die has 21 pips, that no two dice are alike, and that the deal has a solution. That
"alike" covers any two dice that could be rolled to match is proved.

### Where the proofs stop

They don't say that the code always finishes, or never panics. They take on trust the few lines that
say which cells touch and which number a face has, and those are tested. Only the proof about asking
before a deal is left reaches the page's controls, or its state in game.stet and saving.stet, which
are in site/src/game.

## What's only tested

The tests have a plain model of the rules, in site/src/rules/model.tests, with its own rolls,
neighbors, totals and search. On all twelve levels it's compared with the judge, the fits and the
dealer's one answer.

- That the dealer always finishes, and that a number always gives the same deal. The first 20 deals
  of every level are pinned, and so is the highest that a save can name.
- That the box goes to the deal that was typed, and keeps its keys from the game. That a refusal,
  Cancel or the open deal's number changes nothing, and that both questions name the right deal.
- That the page shows what the rules find. On every level, the map, the totals, the tray, the
  counts in the advice, and the canvas's warning signs and labels are compared with the model. A
  sign that another may overlap is left out, and the map shows both. The unfolded die, the pips
  that are drawn and clicks on dice are tested on the first level and the largest.
- That the map's counts and numbers, the tray's crosses and the advice follow the guesses and
  cross-outs. On every level they're compared with a second model, in site/src/game/guessing.tests,
  which keeps whole boards. So is the game, through random moves, hints, undos and reloads.
- That from any angle, a click on an empty slot's marker chooses that slot, and no label or guess's
  number covers another or a warning sign, in a window that's at least 320 pixels wide.
- That the Monolith's middle slot is outlined from all six sides when it's chosen, that its tray
  fits at 1280×800, and that every control fits at 360×640, where the tray scrolls. That "Deal
  999999" and the box fit too, with a mouse or a touch screen.
- That undo and redo bring back the right board, guesses and cross-outs, that each choice sets the
  die in the slot that was meant, and which slot a hint picks first.
- That each move is saved, that a save survives JSON and a reload, and that tabs follow each other.
  That the page counts each deal's hints through random visits in two tabs, and saves each move that
  has room while the storage fills and clears at random.
- That a damaged save is read as far as it can be, whatever JSON stands among its entries. That the
  page says when it can't be read at all, and that an earlier version's is carried over.
- A test checks that the save is in the storage that outlasts a crash. A real one was only tried by
  hand.
- That with the colors forced, in light and dark, the controls can be seen, and the map's five kinds
  of slot and the chosen one can be told apart. test/high_contrast.mjs looks at the built page's
  pixels for that, in Chromium's emulation of such a theme.
- The wording, the rest of the drawing, and the handlers, with a mouse, a finger and the keys.

Nothing tests how the sounds sound, or how the confetti and the threads between dice look.

## Known limits

- A finger's drag that sets off sideways picks up no die.
- West's tooltip can take a click that's meant for Explode.
- A drag with the right button rolls the chosen die.
- On a phone, Close up can hide a label.
- At 320 pixels, a finished block's buttons can run off the screen.
- Following another tab's move empties Undo.

## The code

| In site/src | |
|-|-|
| rules/ | Dice, boards, the judge, the hopeless slots, guesses and cross-outs, and a model for tests |
| puzzles/ | The levels, the deals' numbers, and the dealer and solver that make their puzzles |
| game/ | Moves, hints, advice, saving and changing deals, and the page's state |
| space/ | The camera, the layout, picking and animation |
| paint/ | Drawing on a canvas |
| views/ | The markup, with its styles and page tests |

A saved game has only its deal's number, so a change to the dealer or to a level changes the dice in
people's saved games, and in the deals that they've shared. The pinned deals in puzzles/dealer.tests
are there to catch that.

It uses Stet's look, icons, dialogs, toasts, tooltips, shortcuts, gestures and undo. It leaves out
these:

- extra/zoomable pans a flat picture, and this block has to turn in space.
- extra/sortable moves rows between lists, and a die is dropped on a canvas.
- The advice isn't in toasts, since a warning has to stay for just as long as it's true.
- extra/data_table would have nothing to sort or filter in the six totals, which are buttons.
