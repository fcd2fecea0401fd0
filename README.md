# Rafts of Bubbles

Rafts of Bubbles is a puzzle game that you play in a browser, against the computer. You are a sea snail
that drifts under a raft of bubbles, and you're racing another snail across a lagoon to a patch of food.
You can't swim. All that you can do is change your raft's shape, one bubble a turn, so that the wind
takes you where you want to go.

A **voyage** is one of the six races that come with the game, each with its own lagoon and rival. Five
are the same every time, and the sixth, Open Water, is always new. You can also draw lagoons of your
own in the **chart room**, and send them to friends.

## Starting the game

You need Stet, and Node 22.15 or later. Run this in the project's folder, and then open
http://127.0.0.1:8080 in a browser.

    stet run --watch

Stet's pages are experimental, and this one has been tried only in Chromium.

## Playing a race

In each turn your rival changes one bubble on its raft, you change one on yours, and then the wind
blows. Such a change is called a **trim**, and there are three kinds.

- To **add** a bubble, click one of the rings round your raft.
- To **move** a bubble, drag it to a ring, or click it and then the ring.
- To **pop** a bubble, click it twice.

Before you click, pointing shows where both rafts would end up. On a touch screen, the first tap shows
that and a second confirms it. You can also aim with the arrow keys, and press Enter in place of a
click. Escape or the right button puts back a bubble that you've picked up, and Undo or U takes back
a turn.

### Your first turn

In a new browser, with a mouse and a window that's wider than it is tall, the first turn goes like this.

1. The page opens at "The Nursery · turn 1 of 18". Your raft is the violet one at the lower left, and
   the food is the green patch on the right. Under "You" it says "15 to go · 3 bubbles".
2. Your rival, in the amber raft, goes first. The page says "Mauve tried 6 shapes and moved a bubble."
3. The forecast above the lagoon begins with "Now Breeze", and its arrow points at the food. It says
   "2 wide → 1 cell", because your raft covers two rows, which is enough for a breeze to push it one cell.
4. Point at the ring that's just below your snail and to its right. The forecast changes to
   "3 wide → 2 cells", and the line below the lagoon says "Add it, and you sail 2 cells."
5. Click the ring. Both rafts sail, and turn 2 begins with you at "13 to go · 4 bubbles".

Go on widening your raft for winds that blow toward the food, and narrow it for those that don't. When
you've won, "Next voyage" leads on. You can also choose any race from "Voyages".

## The main rules

- **Winning.** The first snail on the food wins. If neither is there when the sun sets after turn 18,
  the nearer one wins. Two that arrive together, or end equally near, tie.
- **Rafts.** A raft is a snail's bubble and all those that are connected to it. It moves as one rigid
  shape, a whole cell at a time, and never overlaps the other.
- **Trims.** You have to trim in every turn, unless you have no trim to make. You can move or pop any
  bubble on the rim but your snail's own, and you can add one only while you have fewer than six.
- **The wind.** The forecast shows this turn's wind and the next two, and your rival sees just what you
  do. Each five winds have one gale, two breezes and two light airs, and the fifth blows away from the food.
- **The sail.** A lane is a line of cells that runs with the wind. A gale pushes a raft one cell for each
  lane that it covers. A breeze pushes it one cell fewer, and light air two fewer.
- **The rudder.** If a raft has at least two more lanes on one side of its snail than on the other, its
  first step veers to that side.
- **Reefs.** Reefs and the shore pinch off the bubbles that hit them, and any that hung from those. If
  the snail itself is held up, the raft runs aground.
- **Loose bubbles.** These stay where they are until a raft touches them, as it trims, steps or comes to
  rest. They then join it, which is how a raft grows beyond six.
- **Shoves.** A raft that runs into the other pushes it along if it has more bubbles, and is otherwise
  blocked.
- **Wins.** The browser keeps your quickest win on each voyage, with or without Undo.

There are four rivals. From the weakest to the strongest, they are dozy Mauve, keen Lilac, canny Indigo
and cunning Tyrian.

## The chart room

Open the chart room from Voyages. It shows your **draft**, which is The Nursery at first, and which the
browser keeps. Nothing that you do there changes a race that's under way, unless you agree to leave it.

- **Painting.** Choose a brush, and click or drag with a mouse or a finger. You can also aim with the
  arrow keys and paint with Enter or Space, which you can hold for a stroke. The keys 1 to 9 choose a brush.
- **Copying.** "Copy this race" replaces the draft with the start of the race that you're in, and with its
  name, weather, fog and rival. Undo or U takes back a whole stroke or copy.
- **The name, rival and weather.** A name is one line of 1 to 24 characters. A weather number is from 0
  to 999999999, and always brings the same winds.
- **Fog.** In a lagoon with fog, you and your rival see only this turn's wind. The winds themselves, and
  what they do to the rafts, are the same. Fog is off at first, and the voyages never have it.
- **Sailing.** "Sail it" starts a race in its own copy of the lagoon, which is kept like any other race.
  Its result card offers "Chart room" in place of "Next voyage".
- **The shelf.** "Save" puts the lagoon on your shelf in Voyages, which holds 12. Deleting one asks first.
  So does saving under a name that's there, which replaces that lagoon, even on a full shelf.
- **Links.** "Copy link" gives you an address that gives everyone exactly the same race. The whole lagoon
  comes after its `#`, so no server sees it.

A lagoon with a **fault** can't be raced, whether it's drawn, stored or linked. The room gives the first
of these that applies, and disables "Sail it", "Save" and "Copy link".

| Fault | The cells that are marked |
|-|-|
| It needs a name and a weather number. | None |
| There's no food. | None |
| Food belongs in the last six columns. | The food that's further west |
| Every bubble of a raft must join its snail. | Those that don't, through their own side's bubbles |
| A raft starts with six bubbles at most. | All of that raft, whose snail counts too |
| There can be 24 loose bubbles at most. | All of them |
| A loose bubble can't start against a raft. | Those that touch one |
| Each snail needs a way to the food. | A snail that reefs and shore cut off |

## Finer points

### When the wind blows

- A sail is counted once, as the gust begins.
- Coming to rest doesn't collect a bubble that was pinched off in the same turn.
- The rival gets any cell or loose piece that both rafts would get at once.
- A raft that has a step another way, as when it veers, tries that before it's shoved.
- Two rafts are **hooked** if each is in the way of the other's step in one direction, counting the loose
  bubbles that would come along. If both have that step at the same moment, both take it, whatever their
  sizes. If only one has, it shoves both one cell or is blocked, as usual.
- Hooked rafts are **jammed** if a reef or the shore would hold up any bubble of either, even through
  loose ones. Each then tries the step alone.
- The wind drops once a snail is on the food, but the other's step in that moment still counts.

### The rivals

- Indigo and Tyrian weigh your answers to only their six most promising trims, so they can miss a block.
- They think longer about larger rafts and more loose bubbles. Tyrian has taken 18 seconds over a turn,
  and that may not be the most.
- In fog the rival still knows whether a turn is the last, and Tyrian plays as Indigo does.

### Leaving and coming back

- The browser keeps your race, and the page opens where you left it, with every turn to undo. With no race
  kept, it opens at the first voyage that you haven't won. If that's Open Water, it's kept at once.
- A trim counts from the moment that you make it, even one that wins or ends the race, and so does an Undo.
  If you leave during a gust, you come back to its end. A trim that's only lined up isn't kept, and nor is a
  finished race, unless you undo its last trim.
- While a race has a trim of yours and isn't over, Restart, "Sail it", a link and choosing any race ask
  "Leave this race?" The default is "Keep sailing", and it and Escape leave the race as it was.
- Each tab goes on with its own race. The one in which you last began, trimmed or undid is kept, without a
  question, and a new or reloaded tab gets that one. Tabs share the draft, and don't lose each other's saves.
- If storage is full, you can still play, and no older position is kept instead. The room says if it can't
  store the draft or a lagoon. For a win a notice says so, which can cover Undo until it's dismissed.
- A kept race is dropped whole if it's damaged or has a trim that isn't allowed, and your wins stay. The
  rival's trims aren't thought out again, so a forger can give it other legal ones. A damaged lagoon on
  the shelf is dropped alone, and takes no place.
- All that earlier versions kept or linked still opens, with no fog unless you chose it. An Open Water race
  with over 24 loose bubbles loses the extra ones, and is dropped if a trim is then no longer allowed.

### Lagoons of your own

- A cell holds one thing, and nothing paints over a snail. A snail's brush moves that snail and leaves
  water, without changing the cells that it's dragged over.
- "Edit" on a saved lagoon is a copy too, so it replaces the draft without asking. Undo brings back the name,
  weather, fog and rival only for a copy. A reload, or another tab's change, leaves nothing to undo.
- An unchanged copy of any voyage has no fault, and is the same race. So if Open Water is strewn with over
  24 loose bubbles, their easternmost columns are cleared.
- A weather number has only digits. A name is trimmed, and counted in Unicode code points. "Home" and "home"
  are two names, and the shelf is in order of those codes, as in "Lagoon 10", "Lagoon 2", "Zed", "apple".
- In fog the room shows only the first wind, and the forecast's "Next" and "Then" say "Fog", up to sunset.
  You can still see the next wind by sailing a turn and undoing it.
- A win belongs to those exact cells, weather, fog and rival, under any name, whenever you save them. So a
  voyage's win shows on an unchanged copy, but a win in your own or a linked lagoon never counts for a
  voyage.
- Opening a link leaves your draft and shelf alone, and clears it from the address, so a reload doesn't
  open it again. If it's damaged or has a fault, the page says "This link doesn't hold a lagoon." and opens
  as usual.

### The screen and your presses

- The first line below the lagoon counts the bubbles that you'd lose or collect, by trim or by wind. From
  turn 2, the second says what the wind would do "As you are", whatever you hold or have lined up.
- Of several fingers only the latest counts, and a pinch only zooms. In a race, a drag makes no trim while
  another finger is down. In the chart room, a second finger anywhere takes back the stroke as if it had
  never begun, and nothing is painted until all have lifted.
- When a press opens or closes a dialog, the chart room or the result card, or dismisses a notice, a second
  within 24 pixels and 500 ms of its release does nothing. That time is longer only while the page is too
  busy to respond. Two presses on a bubble, a ring or Undo both count.
- On any screen from 360 by 640 or 640 by 360 upward, the chart room and both lines are whole without
  scrolling. Long lines get smaller type, so the lagoon doesn't move. The result card leaves the food, "The
  race is over." and Undo clear. A button takes a press anywhere on it, unless a dialog or notice is over it.

## What is proved

`stet prove` proves these for every input, whenever the code gives an answer. It proves nothing about
crashes, or about what the page shows. Where a sentence says "found", the finding is only tested.

- **Bubbles.** No two share a cell, and none is on a reef or the shore. All of a raft is connected to its
  snail. No step, gust or move changes how many there are.
- **Trims.** A trim adds, moves or pops just one bubble, and the raft is then all that's connected to its
  snail. It never takes a snail's own bubble or one from outside the raft, or adds to a raft of six or more.
  The rings and the rival's choices come from a list of exactly the allowed trims.
- **Sail and rudder.** A wind gives a raft a step for each lane that it spans, less one in a breeze and two
  in light air. The first veers exactly when and where the rudder's rule says, and the rest go with the wind.
- **Steps.** A raft moves rigidly by one cell, and a refused step changes nothing. Alone, it leaves the other
  raft as it is, and runs aground exactly when its snail is found to be snagged. If it moves, its snagged
  bubbles are left loose, any other goes if it touches one that goes, and with none snagged none is left. Two
  rafts with the same step at once both take it unless they're found to be jammed. When they go as a pair,
  each keeps its own bubbles and gains only loose ones.
- **Shoves.** A shove moves the other raft one cell, and only a bigger raft shoves. When one tries, both
  move, unless they're found to be jammed or a snail is feeding.
- **Gusts.** The rafts get all of their steps, in order, until a snail feeds. After that nothing steps,
  shoves or is collected. A snail goes no further than its steps and the shoves that it gets, which are no
  more than the other's steps. Collecting moves nothing, and takes every touching bubble that isn't set
  aside. The record of a gust has no gaps.
- **Races.** A race takes a trim exactly when it isn't over, it's that snail's turn and the trim is allowed.
  Only a snail with no trim can pass, and only the trims change the sea before the wind. It ends when a snail
  is found on the food or the winds run out, and the one that's found nearer wins.
- **Rivals.** A rival only plans trims that the race will take, and no wind beyond the forecast affects its
  plan. Its trim doesn't change the forecast, and the winds then come as forecast.
- **Fog.** A race has fog throughout exactly when its lagoon has, so never on a voyage, and its forecast then
  has one wind. Fog changes neither the start, the winds nor the gust that a trim leads to.
- **Kept races.** An unfinished race's text reads back as the same trims, and any text gives either nothing
  or an unfinished race that keeps these rules. Undo removes only your last trim and the rival's answer. The
  code for leaving a race needs a yes if you've played a turn and it isn't over.
- **Painting.** A cell gets the brush's mark, unless it has a snail. No other cell changes, except that a
  snail which moves leaves water.
- **Faults.** A lagoon can be raced exactly when no fault is found in its cells, and the page has no way
  round that check. It then has food painted, only in the last six columns. Each raft starts with all of its
  side's bubbles, and six at most. There are 24 loose bubbles at most, and none touches a raft.
- **Open Water.** It starts with 24 loose bubbles at most, and none is cleared unless more were strewn.
- **Links.** The text for a link or the shelf reads back as the same lagoon, if that has no fault. Any text
  gives either nothing or a lagoon with no fault, whose start and winds are the same for everyone. Following
  a link stores nothing but the race.
- **The shelf.** Deleting needs a yes, and so does saving under a name that's found there. It says that it's
  full exactly when 12 are found and the name is new, and then stores nothing. It only reports a save that
  the browser took.
- **Wins.** Lagoons that differ in a cell, the weather, the fog or the rival never have the same signature,
  which is the text that stands for a lagoon in the logbook.

## What is only tested

`stet test`, which needs Chromium, checks these on examples and on random inputs.

- **Trims, steps, shoves and gusts** are compared with a plain model of the game. That covers the rim and the
  rest of what's allowed, what's snagged, blocked, hooked, jammed or set aside, when a shove is tried, who
  gets loose bubbles, and the losses and gains that you're told of.
- **Races** are compared with it too, for their 18 turns, reaching the food and the distance to it. Other
  tests check the mix of winds, and that the five fixed voyages can be won.
- **Rivals.** On random seas, Lilac takes a win in this turn's wind, or else stops yours if it can and you
  don't trim, even at sunset or in fog. In a few positions, the deeper two take a win, block, see your answer
  and don't take fog for sunset, and Tyrian prefers a sooner win. Mauve may miss any of those.
- **Kept races.** The page stores and loads them when it should, and notices damage. Two tabs, full storage
  and earlier versions' data are tried. Every way of leaving a race asks, in the right words.
- **Painting** keeps one snail for each side, which is also checked on every change. A race has its ground,
  snails and loose bubbles where you painted them, and random lagoons can be raced to their end.
- **Faults.** A second model checks 600 random lagoons for their first fault, or lack of one, and its cells.
  That includes a snail that's cut off. A copy of a voyage has no fault, and is the same race.
- **Open Water** is new each time and can be crossed. About 200 of its lagoons are pinned so that they can't
  change, and those that lose foam stay even-handed.
- **Links** survive in an address, damage to them is noticed, and one is pinned.
- **The shelf** finds all of your lagoons, and asks about the right one. Saving or deleting one leaves the
  others alone.
- **Wins** are logged and looked up by their signatures.
- **The page** applies the rules to the race on the screen and the trim that you chose, and asks the right
  rival. Tests read back its forecast, sentences, results and your raft's place, and play the first turn
  above. They race and paint by mouse, keys and fingers, and try 32 pinches, double presses at three screen
  sizes, and the layout and buttons at about sixty.

The rest of the picture was only checked by eye, and nobody has listened to the sounds.

## The code

It's all in site/src, where each file of tests is named for its subject.

- **The game** is in rules/, which has no vars or views. Start with sea.stet, race.stet and search.stet. Every
  race begins from a survey of its cells (survey.stet), which is sketched, strewn at random or painted.
- **The page's state** is in game.stet, as a journal of trims from which every position is worked out.
  drawing.stet holds the draft.
- **The views** are put together by app.stet, and picture/ draws their canvases.
- **Input** goes to lagoon_input.stet and easel_input.stet, which share arrows.stet and pointers.stet.
  presses.stet drops the second half of a double press.

The tests' models and `pixel`, and spec functions such as `Cell.is_beside`, look like copies of the code on
purpose. Keep them apart from what they check.

The page uses Stet's look, dialogs, shortcuts and icons, and a toast for a bad link. It has no other toasts
or tooltips, since they would cover the lagoon, and the line below it already says what's happening. It
leaves out the undo history, since the journal already has every turn, and the chart room's Undo brings
back only part of the draft for a stroke. The shelf doesn't use `storage.records`, which shows a save
before it knows that the browser has taken it.
