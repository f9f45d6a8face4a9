# The Block of Dice

A puzzle on a 2D canvas. Each die still has its 21 pips, but they've wandered, so a face may have
none or nine. Roll the dice and set them in a block, so that **faces that touch show the same
number** and **each outer wall adds up to its total**. There are twelve shapes, from a cube's last
corner through stairs and arches to a block of 27, and each can be dealt again with new dice.

It's written in Stet, whose pages are experimental. It has only been tried in Chromium.

    stet run --watch    # serves it at http://127.0.0.1:8080, with Node 22.15 or later
    stet test           # runs the tests, which need Chromium
    stet prove          # proves the claims
    stet release        # writes the site to site/dist

## Playing

- Choose a die and a slot, in either order, or drag the die there. The map of the layers reaches
  the slots that are buried, and works from the keyboard.
- Roll the die with the buttons, the arrow keys, Q and E, or a swipe. The unfolded die beside the
  block shows what each side of its slot needs.
- Drag the block to look round it. **Explode** opens it, and labels the faces that disagree.
- Click a wall's total to look at that wall. **Help** has the other keys.

## The rules that it keeps

- A die has only its 24 real orientations, and is never mirrored. No two dice are numbered alike.
- A wall is every exposed face that looks one way. So each tread of a stair is in the top wall, the
  inner sides of an arch are in the east and west walls, and the bottom wall has the faces on the
  table and those under an arch. A face that looks at an empty slot isn't exposed.
- A die fits a slot if it agrees with the dice that it touches, and leaves each of its walls neither
  over its total nor out of reach with nines in the other gaps. An empty slot is called hopeless
  only when no die in the tray or the hand fits it, in any orientation. A block that has no warning
  may still be a dead end.
- A die may be set where it doesn't fit. The gray dice are given, and never move.
- Every puzzle has exactly one solution, and a hint makes one move toward it.
- A block that's built without a hint earns a gold star, and otherwise a silver one. Undo and Start
  over don't forgive a hint, and a star is never lost.
- The browser keeps each level's game, though not its undo history. Two tabs on one level follow
  each other's moves.

## What's proved

These are in site/src/rules, apart from the last.

- Every orientation is a true rotation and never a reflection. There are 24, and the list that's
  searched has each of them once. A roll carries every face round by a quarter turn.
- A wall's total is the sum of the pips on just the faces that have no cell beyond them.
- Some disagreement is found whenever two touching faces differ, and never otherwise. That each is
  listed once is only tested.
- A block counts as solved exactly when it's full, all touching faces agree and all six totals are
  met.
- A slot is hopeless exactly when it's empty and no remaining die, in any orientation, gives it what
  it needs. And if the puzzle can be finished by adding dice, no slot is hopeless. That a slot's
  needs are strict enough is only tested, against setting each die there and judging the result.
- No die is in two slots, and placing, lifting or turning dice leaves the given ones as they were.
- Recording a game never lowers a level's star, or changes another level's record.

Two more claims hold because they're checked on every deal: that no two dice are alike, and that the
dealer's answer keeps the rules. That "alike" covers any two dice that could be rolled to match is
proved.

## What's only tested

- That a deal can be finished from its given dice, and has just one solution. The dealer searches
  for a second one each time, and the tests compare that with brute force on the first six levels.
- Hints, undo, saving and the wording of the advice.
- All that's drawn, and the handlers. Page tests read back the totals, the unfolded die, the
  warnings and pixels of the canvases, and use a mouse, a finger and the keys.

Nothing tests how the sounds sound, or how the confetti looks.

## The code

| In site/src | |
|-|-|
| rules/ | Dice, boards, the judge and the hopeless slots, with their claims |
| puzzles/ | The levels, and the dealer and solver that make their puzzles |
| game/ | Moves, hints, advice and saving, and the page's state |
| space/ | The camera, the layout, picking and animation |
| paint/ | Drawing on a canvas |
| views/ | The markup, with its styles and page tests |

A saved game has only its deal's number, so a change to the dealer or to a level changes the dice in
people's saved games.

It uses Stet's look, icons, dialogs, tooltips, shortcuts, gestures and undo. It leaves out these:

- extra/zoomable pans a flat picture, and this block has to turn in space.
- extra/sortable moves rows between lists, and a die is dropped on a canvas.
- A toast goes away by itself, and a warning has to stay for as long as it's true.
- extra/data_table would have nothing to sort or filter in the six totals, which are buttons.
