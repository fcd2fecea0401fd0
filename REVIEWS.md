# Reviews

## 2027-01-08, at 58496b5

I tried the built page in Chromium, by mouse, keys and emulated fingers, but on no real phone. That covered
most of the fog ticket's first four cases, odd names and weather numbers, links that were damaged, repeated
or pasted over a question, Back, two tabs, full storage, and whether each control can be pressed at twelve
screen sizes. Tyrian took up to 6 seconds a turn, with rafts of up to 29 bubbles. In 150 random foggy races,
no bubbles overlapped, each gust was the same without fog, Tyrian played as Indigo does, and the link and
each kept position read back. I found no bug in the fog or in the rules of a race.

### Bugs, worst first

Cells are (column, row), from 0.

1. **On a phone that's held sideways, a tap on the middle of Voyages does nothing.**
   - Input: open the page in a new browser, on a touch screen of 844 by 390. Tap the middle of the map icon,
     at (719, 28).
   - Right: Voyages opens. It's the way to the other voyages, the shelf and the chart room, and README.md
     offers the page from 640 by 360 upward.
   - Seen: nothing happens, and nothing shows why. About half of the button takes no press, and so it is at
     640 by 360 and 667 by 375. At 932 by 430 that's two thirds, and the middle of "How to play" is dead too.
     With a mouse, in a window of 1000 by 500, it's over four fifths of Voyages. Upright screens are fine.

2. **Pinching to zoom in on the draft paints on it.**
   - Input: open the chart room in a new browser, on a touch screen of 390 by 800. With the Reef brush, put
     one finger on the food at (17, 6) and then another on (20, 9), and spread them.
   - Right: the page zooms, and the draft is as it was. Cells are small on a phone, so people will zoom, and
     easel.stet itself says that the fingers of a pinch "weren't meant to paint".
   - Seen: the page zooms, and (17, 6) is now a reef, under where the first finger was. The room says "It's
     ready to sail.", and the reef is still there after a reload. It's the same if both fingers land at once.
     With "My snail", a pinch that began at (12, 6) moved the snail there, in place of the reef. It's a step
     for Undo, but only if the player notices.

3. **Very rarely, an unchanged copy of Open Water can't be sailed, saved or linked.**
   - Input: Open Water with a luck of 33161, which is one of 8 such in the first 400,000. To get it, store
     `{"journal":{"voyage":"open_water","luck":33161,"turns":[]},"checksum":2557842452}` under `race` in
     localStorage, and reload. Open the chart room, and press "Copy this race".
   - Right: "It's ready to sail." README.md says that a copy of any voyage is the same race, and that a win
     in open water shows on an unchanged copy of it.
   - Seen: the race has 26 loose bubbles. The room says "There can be 24 loose bubbles at most.", and
     disables "Sail it", "Save" and "Copy link".

### For the owner to decide

These follow README.md or the ticket, but could cost a player something.

- **Undo sees through fog.** Sail a turn, read the new wind and undo. The wind is then known, and README.md
  counts a win with or without Undo. So a friend can still work a foggy lagoon out ahead.
- **An unsaved draft can go without a question.** Paint, press "Edit" on a saved lagoon, and reload. The
  painting is gone, and there's nothing to undo.
- **A second tab can end the first one's race.** With a race in turn 2, open another tab, undo there and
  choose The Teeth. Nothing is asked, and reloading the first tab gives The Teeth.
- **Tyrian can miss a block.** In 82 random seas with much food, one of its trims would have stopped a win
  in that turn and another wouldn't. It left the win open in 8.
