# Reviews

## 2027-01-09, of commit 3969e53

Two small bugs, both in saving and replacing games. I found none in the puzzle's rules. All of this
was seen in the built page, in Chromium.

### Bugs

**1. One unreadable record in the save loses every level's star and game.** This needs a damaged
save, and I found no way to make one by playing.

- *Input.* Put this in local storage under `stet-account/:unsent/block-of-dice`, and reload:

      {"level":"slab","levels":[["corner",{"medal":"gold"}],["step",null],["slab",{"game":{"deal":7}}]]}

- *Right answer.* Slab opens at deal 7, and Corner keeps its gold star. README.md says, "If a part
  of the save can't be read, the other games and stars are kept." The page does just that with
  `{"game":null}` in place of `null`.
- *What it did.* It opened Corner at deal 1, with "0 of 12 built" and no notice. Choosing a level
  then replaced the save. The old text is left under a key ending in `.unread`, which the page
  doesn't offer back. The same happens if a record is `"x"`, if an entry is just `["step"]`, or if
  the save lacks its last character.

**2. A yes gives up another tab's new game, if that tab left the deal and came back.** This is rare,
and the question does still name the deal that's lost.

- *Input.* Open Slab in two tabs. In the first, take a hint, go to deal 9, and leave the question
  open. In the second, go to deal 3 and accept, go to deal 1, and take two hints. In the first,
  press "Go to deal 9".
- *Right answer.* Nothing changes. README.md says, "A yes does nothing if another tab has gone to
  another deal meanwhile."
- *What it did.* Both tabs went to deal 9. The second tab's game, begun after the question was
  asked, was lost with nothing to undo.

### Known gaps, for the owner to decide

README.md names each of these, and an earlier ticket settled the causes of the last three.

- **Going back to a deal forgives its hints.** On Corner, press Hint and "Again with new dice", go
  to deal 1, and set die 2 as the hint did. The page says "Without a hint.", and silver becomes
  gold.
- **Start over and then New dice loses a game with no question.** The two buttons are side by side.
  After Start over, one roll in another tab also disables Undo, which README.md doesn't mention.
- **Two tabs that save at the same instant lose a move.** With one on the Monolith and one on the
  Viaduct, a script pressed Hint in both at once, seven times. Seven of the fourteen were lost.
- **A tab that has missed a move drops its own, with no notice,** even a winning one. I had to
  change the save by hand to see it. A frozen tab, and one reached by Back, both caught up in time.

### What I tried, and found sound

- **The rules.** 3,120 random steps on 24 random deals, two of each level, were compared with a
  model of my own. They set, rolled and took out dice, guessed, backed out, kept, took hints, undid,
  redid, started over and reloaded. The totals, hopeless slots, counts of ways, crosses and wins all
  agreed, and my own search found exactly one solution to each deal.
- **The dealer,** in a native build. It finished every number from 1 to 999999 on the first six
  levels, and from 1 to 25000 on the other six. The slowest took 0.3 seconds in the page, and had
  the same totals there.
- **The box.** Other scripts' digits, signs, odd spaces and 5,000 leading zeros. The game's keys
  wherever the focus can be in the box, and in the other dialogs. Double clicks, and Enter held
  down.
- **Saving.** A killed browser kept every game and star, though it reopened on an earlier level.
  Full storage gave a notice. Two tabs stayed in step through 200 quick rolls, and through reloads.
  Backing out of 600 guesses on the Monolith didn't slow the page.
- **The layout,** at twelve sizes from 320×568 to 1920×1080, with a mouse and a touch screen, and
  keys pressed during a drag. On a touch screen 320 pixels wide, a finished block's two buttons run
  up to 14 pixels off each side. They fit at 360, which is what the ticket asks.

I didn't try another browser or a real phone, or listen to the sounds.
