# Reviews

## 2027-01-08, at 58496b5

I tried the built page in Chromium, by mouse, keys and emulated fingers, but on no real phone. That covered
most of the fog ticket's first four cases, odd names and weather numbers, links that were damaged, repeated
or pasted over a question, Back, two tabs, full storage, and whether each control can be pressed at twelve
screen sizes. Tyrian took up to 6 seconds a turn, with rafts of up to 29 bubbles. In 150 random foggy races,
no bubbles overlapped, each gust was the same without fog, Tyrian played as Indigo does, and the link and
each kept position read back. I found no bug in the fog or in the rules of a race.

### Bugs, worst first

Cells are (column, row), from 0.

1. **On a phone that's held sideways, a tap on the middle of Voyages does nothing.**
   - Input: open the page in a new browser, on a touch screen of 844 by 390. Tap the middle of the map icon,
     at (719, 28).
   - Right: Voyages opens. It's the way to the other voyages, the shelf and the chart room, and README.md
     offers the page from 640 by 360 upward.
   - Seen: nothing happens, and nothing shows why. About half of the button takes no press, and so it is at
     640 by 360 and 667 by 375. At 932 by 430 that's two thirds, and the middle of "How to play" is dead too.
     With a mouse, in a window of 1000 by 500, it's over four fifths of Voyages. Upright screens are fine.

2. **Pinching to zoom in on the draft paints on it.**
   - Input: open the chart room in a new browser, on a touch screen of 390 by 800. With the Reef brush, put
     one finger on the food at (17, 6) and then another on (20, 9), and spread them.
   - Right: the page zooms, and the draft is as it was. Cells are small on a phone, so people will zoom, and
     easel.stet itself says that the fingers of a pinch "weren't meant to paint".
   - Seen: the page zooms, and (17, 6) is now a reef, under where the first finger was. The room says "It's
     ready to sail.", and the reef is still there after a reload. It's the same if both fingers land at once.
     With "My snail", a pinch that began at (12, 6) moved the snail there, in place of the reef. It's a step
     for Undo, but only if the player notices.

3. **Very rarely, an unchanged copy of Open Water can't be sailed, saved or linked.**
   - Input: Open Water with a luck of 33161, which is one of 8 such in the first 400,000. To get it, store
     `{"journal":{"voyage":"open_water","luck":33161,"turns":[]},"checksum":2557842452}` under `race` in
     localStorage, and reload. Open the chart room, and press "Copy this race".
   - Right: "It's ready to sail." README.md says that a copy of any voyage is the same race, and that a win
     in open water shows on an unchanged copy of it.
   - Seen: the race has 26 loose bubbles. The room says "There can be 24 loose bubbles at most.", and
     disables "Sail it", "Save" and "Copy link".

### For the owner to decide

These follow README.md or the ticket, but could cost a player something.

- **Undo sees through fog.** Sail a turn, read the new wind and undo. The wind is then known, and README.md
  counts a win with or without Undo. So a friend can still work a foggy lagoon out ahead.
- **An unsaved draft can go without a question.** Paint, press "Edit" on a saved lagoon, and reload. The
  painting is gone, and there's nothing to undo.
- **A second tab can end the first one's race.** With a race in turn 2, open another tab, undo there and
  choose The Teeth. Nothing is asked, and reloading the first tab gives The Teeth.
- **Tyrian can miss a block.** In 82 random seas with much food, one of its trims would have stopped a win
  in that turn and another wouldn't. It left the win open in 8.

## 2027-01-08, again, at bd76f75

The code is the same as in the review above, so its bugs still stand, and I looked elsewhere. I tried the
built page in Chromium, by mouse, keys and emulated fingers, but on no real phone. That covered double
clicks and taps, the race's keys while a dialog is open, a stroke that ends off the draft, typing a name
with an input method, long names at seven screen sizes, storage that's blocked, coming Back to a page whose
draft another tab had changed, Undo while Tyrian thinks, a worker that won't load, a snail with no trim to
make, and lagoons drawn to slow Tyrian down. About 2,000 random presses, keys, resizes and reloads, all in
a race's first three turns, gave no error.

### Bugs, worst first

Cells are (column, row), from 0. Each input starts in a new browser.

1. **A double click or tap on a button can paint the draft that's under it.**
   - Input: in a window of 1200 by 750, open the chart room and press "Save" twice, so that it asks
     "Replace “The Nursery”?". Double-click the middle of "Replace".
   - Right: the lagoon is saved, the room says "Saved. You'll find it in Voyages.", and the draft is as it
     was, as with one click. The player only answered a question, and chart_room.tests already has this
     rule for a double click that opens the room.
   - Seen: (19, 8) is now a reef, so the draft is no longer the lagoon that was saved. The room says "It's
     ready to sail.", and the reef is still there after a reload. It's the same with 50 to 350 ms between
     the clicks. Undo takes it back, if the player notices.
   - Also seen: a double click on "Cancel" paints (17, 8), and on a touch screen of 390 by 800 a double tap
     on it paints (4, 11). A double tap that opens the room paints too. Win the ticket's Dash (case 3) with
     the Reef brush chosen, and at 844 by 390 double-tap the result card's "Chart room". (8, 8) is a reef.

2. **A double click on "Keep sailing" can play the player's turn.**
   - Input: in a window of 1200 by 750, open the chart room. Paint my snail at (11, 7), and water at (2, 9)
     and (3, 8). Sail it, and add at (11, 8). In turn 2, press "Restart", and double-click the middle of
     "Keep sailing", which is over a ring.
   - Right: it's still turn 2, as with one click. README.md says that "Keep sailing" goes "back to the race
     as it was".
   - Seen: a bubble is added at (13, 6), the wind blows, and it's turn 3, after a reload too. Undo takes it
     back. The button is over the middle of the lagoon, which every voyage's rafts have to cross.

### For the owner to decide

- **Tyrian can take 18 seconds over a turn, where README.md has seen up to 7.** Neither raft need be large
  yet. Fill the draft with water, and choose Tyrian and weather 10. Paint food at (22, 6), my snail at (3, 6)
  with bubbles at (1, 6), (2, 5), (2, 6) and (2, 7), and the rival's at (1, 10) with (0, 9), (0, 10), (0, 11)
  and (1, 11). Paint an E of 24 loose bubbles: rows 1 to 11 of column 5, columns 6 to 10 of rows 2 and 10,
  and columns 6 to 8 of row 6. Turn 1 then takes 18 seconds, on a machine with four cores. With weather 1
  to 6 it takes 9 to 17. A friend who opens the link has that wait before the first move.
- **The shelf's order isn't the alphabet's.** It lists "Lagoon 10", "Lagoon 2", "Zed" and then "apple".
- **With full storage, the notice that a win wasn't saved covers Undo** at 360 by 640 and 640 by 360, until
  it's dismissed. At 1200 by 750 it lies over the lines below the lagoon, and the page gets a scroll bar.
