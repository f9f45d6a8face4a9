# Reviews

## 2027-01-09, of commit 3969e53

Two small bugs, both in saving and replacing games. I found none in the puzzle's rules. All of this
was seen in the built page, in Chromium.

### Bugs

**1. One unreadable record in the save loses every level's star and game.** This needs a damaged
save, and I found no way to make one by playing.

- *Input.* Put this in local storage under `stet-account/:unsent/block-of-dice`, and reload:

      {"level":"slab","levels":[["corner",{"medal":"gold"}],["step",null],["slab",{"game":{"deal":7}}]]}

- *Right answer.* Slab opens at deal 7, and Corner keeps its gold star. README.md says, "If a part
  of the save can't be read, the other games and stars are kept." The page does just that with
  `{"game":null}` in place of `null`.
- *What it did.* It opened Corner at deal 1, with "0 of 12 built" and no notice. Choosing a level
  then replaced the save. The old text is left under a key ending in `.unread`, which the page
  doesn't offer back. The same happens if a record is `"x"`, if an entry is just `["step"]`, or if
  the save lacks its last character.

**2. A yes gives up another tab's new game, if that tab left the deal and came back.** This is rare,
and the question does still name the deal that's lost.

- *Input.* Open Slab in two tabs. In the first, take a hint, go to deal 9, and leave the question
  open. In the second, go to deal 3 and accept, go to deal 1, and take two hints. In the first,
  press "Go to deal 9".
- *Right answer.* Nothing changes. README.md says, "A yes does nothing if another tab has gone to
  another deal meanwhile."
- *What it did.* Both tabs went to deal 9. The second tab's game, begun after the question was
  asked, was lost with nothing to undo.

### Known gaps, for the owner to decide

README.md names each of these, and an earlier ticket settled the causes of the last three.

- **Going back to a deal forgives its hints.** On Corner, press Hint and "Again with new dice", go
  to deal 1, and set die 2 as the hint did. The page says "Without a hint.", and silver becomes
  gold.
- **Start over and then New dice loses a game with no question.** The two buttons are side by side.
  After Start over, one roll in another tab also disables Undo, which README.md doesn't mention.
- **Two tabs that save at the same instant lose a move.** With one on the Monolith and one on the
  Viaduct, a script pressed Hint in both at once, seven times. Seven of the fourteen were lost.
- **A tab that has missed a move drops its own, with no notice,** even a winning one. I had to
  change the save by hand to see it. A frozen tab, and one reached by Back, both caught up in time.

### What I tried, and found sound

- **The rules.** 3,120 random steps on 24 random deals, two of each level, were compared with a
  model of my own. They set, rolled and took out dice, guessed, backed out, kept, took hints, undid,
  redid, started over and reloaded. The totals, hopeless slots, counts of ways, crosses and wins all
  agreed, and my own search found exactly one solution to each deal.
- **The dealer,** in a native build. It finished every number from 1 to 999999 on the first six
  levels, and from 1 to 25000 on the other six. The slowest took 0.3 seconds in the page, and had
  the same totals there.
- **The box.** Other scripts' digits, signs, odd spaces and 5,000 leading zeros. The game's keys
  wherever the focus can be in the box, and in the other dialogs. Double clicks, and Enter held
  down.
- **Saving.** A killed browser kept every game and star, though it reopened on an earlier level.
  Full storage gave a notice. Two tabs stayed in step through 200 quick rolls, and through reloads.
  Backing out of 600 guesses on the Monolith didn't slow the page.
- **The layout,** at twelve sizes from 320×568 to 1920×1080, with a mouse and a touch screen, and
  keys pressed during a drag. On a touch screen 320 pixels wide, a finished block's two buttons run
  up to 14 pixels off each side. They fit at 360, which is what the ticket asks.

I didn't try another browser or a real phone, or listen to the sounds.

## 2027-01-09, a second review, of commit 2b9c972

Two more bugs, one in saving and one in high contrast. I looked where the review above didn't, and
didn't try its bugs or gaps again. The code hasn't changed since. All of this was seen in the built
page, in Chromium.

### Bugs

**1. After a failed save, a tab stops saving once another tab has saved, though there's room
again.** Every later move and star in that tab is lost. It's rare, since the storage has to have
been full.

- *Input.* Start with nothing saved.
  1. Fill the site's storage from the console:

         {let s='',n=1<<22;while(n){try{localStorage.junk=s+'x'.repeat(n);s=localStorage.junk}catch{n>>=1}}}

  2. Choose Slab. The page says "Your changes couldn't be saved on this device." Press Dismiss.
  3. Make room, with `delete localStorage.junk`.
  4. Open a second tab, choose Step there, and close it.
  5. In the first tab, choose Corner, and press Die 2, "Layer 2, B2", Roll up and Roll left. That
     builds it, and the list of levels says "1 of 12 built". Reload.
- *Right answer.* Corner keeps its gold star, which was won while there was room. README.md says,
  "The browser keeps each level's game and star", and that a tab which has missed moves catches up.
  The star is kept if step 4 is left out, or if the storage is never filled.
- *What it did.* It said "0 of 12 built". No notice had come after the one that was dismissed. In a
  longer run, the tab saved none of four hints, a win and two changes of level, over more than a
  minute. Nor did it take up the other tab's game. If the notice isn't dismissed, it stays up, and
  the star is lost just the same.

**2. In a high-contrast theme, the Sound button is invisible, and the map doesn't show which slots
are filled.** I used Chromium's emulation of `forced-colors: active`, in light and dark.

- *Input.* Turn that on, open the Monolith at 1280×800, and press H twice and then Escape.
- *Right answer.* Sound can be seen, as the other six tools can. The map tells an empty slot from a
  full one, since it's how a player reaches those that are buried.
- *What it did.* With the sound on, there's a blank gap between Hint and Help. The button's text,
  icon and border are the color of the page. On the map, the 12 given dice, the player's 2 and the
  empty slots that have no count are all the same blank square.

### Smaller things, for the owner to decide

- **A finger's drag does nothing if it sets off more sideways than up, even when the tray can't
  scroll.** On a touch screen of 1180×820, open Ziggurat, and drag each die straight to "Layer 1,
  C3" on the map. The first seven are set, and dice 11 and 13 aren't picked up.
- **The west wall's tooltip covers most of Explode, and takes its click.** At 1280×800, rest the
  mouse on West, move down to Explode and click. Nothing happens until a second click.
- **A label can be hidden under Close up.** On a touch screen of 360×640, set the Monolith's first
  11 dice, unrolled, in the map's first 11 empty slots, and explode it. One of the 24 labels, "8 ≠
  0", can't be read. Setting just one die never did this, in 143 tries on the twelve levels.
- **The right button rolls the chosen die.** A right press on it and a move sideways count as a
  swipe, even with no button still down. The block and the tray take only the left. I couldn't try
  it with a real context menu.

### What I tried, and found sound

- **The drawing, with its animation on.** I made 1,200 random clicks, drags and key presses over
  the twelve levels, while a second tab took hints and changed the deal in mid-drag. After each
  level, the block, the tray, the map and the totals matched a freshly loaded page's. Nothing was
  logged as an error, and the page had stopped drawing.
- **The dealer,** in a native build. It finished every 19th number from 25001 to 999999 on the last
  six levels, which is 307,896 deals. Each left at least five dice to set.
- **Saving.** With storage blocked, the game plays on, says that it can't save, and keeps each
  level's game for the visit. A lone tab saves again once there's room. A move in the first moment
  after a killed browser is reopened cost no other level its game or star. Play goes on offline.
- **Undo.** After 1,005 rolls, it went back just 1,000, and Redo forward again, each to the right
  roll.
- **Keys and fingers.** Setting, rolling and taking out a die by keys alone. Caps Lock, and Enter
  held on Hint, New dice and the winning move. A tap on every slot of the three largest maps at
  360×640, two dice dragged at once, and a die dropped outside the window.

I didn't try another browser, a real phone or a screen reader.
