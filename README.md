# Rafts of Bubbles

A turn-based race between two violet sea snails, drawn on a canvas. Reshape your raft to catch the
wind, shove your rival, steal the bubbles that the reefs pinch off, and get to the food first. There
are five charted voyages, open water that's new each time, four rivals, and a chart room in which to
draw lagoons of your own.

It's written in Stet, whose pages are experimental. It has been tried only in Chromium.

    stet run --watch    # serves it at http://127.0.0.1:8080
    stet test           # needs Node 22.15 or later, and Chromium
    stet prove

## Playing

Each turn the rival changes one bubble on its raft's rim, you change one on yours, and the wind
blows. Click a ring to **add** a bubble. Click or drag one of your own to **move** it, or click it
twice to **pop** it. Pointing shows where both rafts would end up. With a finger, the first tap shows
that and the second confirms it, and of several fingers only the latest counts. The arrow keys and Enter
work too, and U undoes a turn. The line below the lagoon counts the bubbles that you'd lose or collect,
by the trim or by the wind. From the second turn on, "As you are" says what the wind would do with no
trim, whatever you have lined up, and it stays while you hold a bubble.

- **Sail.** A gale pushes a raft a cell for each lane of wind that it covers. A breeze gives one cell
  fewer, and light air two fewer. A sail is counted once, as the gust begins, whatever the raft loses or
  collects on the way. Each five winds have one gale, two breezes and two light airs, and the fifth
  blows away from the food.
- **Rudder.** With at least two more lanes on one side of the snail than on the other, the first step
  veers to that side.
- **Reefs** and the shore pinch off the bubbles that hit them, and any that hung from those. A raft
  runs aground if the snail itself is held up.
- **Loose bubbles** stay put, and join a raft that touches them when it trims, steps or comes to rest.
  Coming to rest doesn't collect one that was pinched off in the same turn, and the rival gets a piece
  that both come to rest against.
- **Shoves.** A raft with more bubbles pushes the other along, and otherwise it's blocked. A veering
  raft tries its own step before it's shoved. The rival gets a cell that both are heading for. You can
  only add bubbles while you have fewer than six.
- **Hooks.** Two rafts are hooked for a heading when each is in the way of the other's step that way,
  counting the loose bubbles that the step would take along. If both have a step that way at the same
  moment, both take it, whatever their sizes. If only one has, and it has more bubbles, it shoves, and
  both go one cell. Otherwise it's blocked. As with any shove, the other raft first tries any step
  that it has another way. Loose bubbles come along, and the rival gets a piece that both touch.
- **Jams.** If a reef or the shore would hold up any bubble of either hooked raft, even through loose
  ones, they don't take that step together. Each tries it alone, by the rules for reefs and shoves.
- **The finish.** The wind drops once a snail is on the food. A step that the other takes at the same
  moment still counts, so two can tie. After 18 turns the nearer snail wins.
- **The deeper rivals** weigh your answers to only their six most promising trims, so they can lose in a
  turn when another would have stopped you.
- You can't pass, unless you have no change to make.

A pinch only zooms. In a race, a finger that's dragged while another is on the screen makes no trim. In the
chart room a second finger, wherever it lands, takes back what the first has painted, and nothing more is
painted until all have lifted. The draft and its Undo are then as they were.

When a press opens or closes a dialog, the chart room or the result card, or dismisses a notice, a second
press on the same spot does nothing. That's within 24 pixels and 500 ms of where and when the first was let
go, for a mouse and a finger alike. The time is longer only while the page is too busy to respond.
Pressing a bubble, a ring or Undo twice still counts twice.

The browser keeps your quickest win on each voyage, with or without Undo, from the moment that you make
the winning trim. If its storage is full, a notice says so, which can cover Undo until it's dismissed.

On any screen from 360 by 640 or 640 by 360 upward:

- Both lines below the lagoon are whole, with no scrolling, and the lagoon doesn't move as they change.
  Lines that are too long for their room are set in smaller type.
- The result card leaves the food, "The race is over." and Undo clear.
- All of the chart room is in view, with no scrolling.
- Every button that you can see takes a press anywhere on it, unless a dialog or a notice is over it.

## Leaving and coming back

- **The browser keeps the race,** and the page opens where you left it, with every turn to undo. A trim
  counts from the moment that you make it, and so does an Undo. If you leave during a gust, you come back
  to the end of it. A trim that's only lined up isn't kept.
- **A finished race isn't kept,** from the moment of its last trim, unless you undo that. With no race
  kept, the page opens at the first voyage that you haven't won. If that's open water, it's kept at once.
- **A kept race is dropped whole** if it's damaged, or has a trim that the rules don't allow. Your wins
  stay. The rival's trims are checked against the rules but aren't thought out again, which would be
  slow. So someone who also forges the checksum can give it another trim that's allowed.
- **If the browser can't store a race,** you can still play, and no older position is kept in its place.
- **"Leave this race?"** is asked by Restart, by choosing any voyage or lagoon, by "Sail it" and by a
  link, while the race has a trim of yours that isn't undone, and isn't over. It's over from the moment
  of its last trim. "Keep sailing" is the default, and it and Escape go back to the race as it was.
- **Two tabs** each go on with their own race. The one in which you last began a race, trimmed or undid
  is kept, and opening or reloading a tab gives you that one. A tab doesn't ask before it replaces the
  race that another has kept.

## The chart room

It's reached from Voyages, and shows your draft, which is The Nursery at first. The browser keeps one
draft, which all of its tabs share. Nothing that you draw, save, delete or open changes a race that's
under way, unless you agree to leave it.

- **Painting.** Choose a brush, and click or drag with a mouse or a finger. Or aim with the arrow keys
  and paint with Enter or Space, which you can hold for a stroke. 1 to 9 choose a brush, and U undoes. A
  cell holds one thing, and nothing paints over a snail. A snail's brush moves that snail and leaves
  water. Dragging it changes none of the cells that it only passes over.
- **"Copy this race"** replaces the draft with the race's start, name, weather, fog and rival. An
  unchanged copy of any voyage has no fault, and is the same race. So Open Water never has more than 24
  loose bubbles: if more are strewn, the easternmost columns of them are cleared. A race that was kept in
  such a lagoon before that rule goes on without them, or is dropped if one of its trims isn't allowed.
- **Undo** takes back a whole stroke or copy. "Edit" on a saved lagoon is a copy, so it replaces the draft
  without asking, and Undo brings that back. Ticking "Fog" is no step for Undo, and undoing a stroke leaves
  the name, weather, fog and rival alone. A reload, or another tab's change to the draft, leaves nothing
  to undo.
- **A name** is one line of 1 to 24 characters once it's trimmed. Those are Unicode code points, so an
  emoji that's made of several counts as several. **A weather number** is 0 to 999999999, in digits
  alone, and always gives the same winds.
- **Fog** belongs to a lagoon, as its weather does. It's off at first, and the six voyages never have it.
  In fog the forecast has only this turn's wind, and the room only the first. "Next" and "Then" say
  "Fog", up to sunset. The winds, and what they do to the rafts, are the same as without it. The rival is
  in the fog too, so it plans by this turn's wind alone, and knows as you do whether the turn is the last.
  With no next turn to look into, Tyrian plays there as Indigo does. You can still see the next wind by
  sailing a turn and undoing it. Anything that was kept or linked before there was fog has none.
- **Faults.** No lagoon with a fault can be raced, whether it's drawn, stored or linked. The room gives
  the first of these, and disables "Sail it", "Save" and "Copy link".

  | Fault | Cells that are marked |
  |-|-|
  | It needs a name and a weather number. | None |
  | There's no food. | None |
  | Food belongs in the last six columns. | The food that's further west |
  | Every bubble of a raft must join its snail. | Those that don't, through their own side's bubbles |
  | A raft starts with six bubbles at most. | All of that raft, whose snail counts too |
  | There can be 24 loose bubbles at most. | All of them |
  | A loose bubble can't start against a raft. | Those that touch one |
  | Each snail needs a way to the food. | A snail that reefs and shore cut off |

- **Racing.** A race has its own copy of the lagoon, and is kept like any other. Its result card has
  "Chart room" in place of "Next voyage". The rivals think longer about larger rafts, and where there's
  much to collect. Tyrian has taken 18 seconds over a turn on a desktop, in a lagoon crowded with loose
  bubbles, and that may not be the most.
- **The shelf** holds 12 lagoons, which Voyages lists by the codes of their names' characters, as in
  "Lagoon 10", "Lagoon 2", "Zed", "apple". Deleting asks first. So does saving under a name that's there,
  which replaces that one, even on a full shelf. "Home" and "home" are two names.
  The room says so if the browser can't store a lagoon, or the draft. A lagoon that's damaged is dropped
  alone, and takes no place. Two tabs don't lose each other's saves.
- **A win** belongs to those exact cells, weather, fog and rival, under any name, whenever you save them.
  So a win on a voyage, or in open water, shows on an unchanged copy of it, and not on one in fog. A win in
  a lagoon of your own, or from a link, never counts for a voyage.
- **A link** holds the whole lagoon after its `#`, so no server sees it, and gives everyone exactly the
  same race. Opening one leaves your draft and shelf alone, and takes it out of the address at once, so
  a reload doesn't open it again. If it's damaged or has a fault, the page says "This link doesn't hold a
  lagoon." and opens as usual.

## What's proved

These hold whenever the code gives an answer, and nothing is proved about crashes. The proofs are mostly of
the game's rules. It's only tested that the page applies them to the race that's on the screen and the trim
that you chose, and that it shows the result.

- **Bubbles.** No two share a cell, and none is on a reef or the shore. Every bubble of a raft is
  connected to its snail. No step or gust changes how many there are, and nor does moving one.
- **A trim** adds, moves or pops just one bubble, and the raft is then all that's connected to its
  snail. It never takes a snail's own bubble or one from outside the raft, or adds to a raft of six or
  more. The list of trims, from which the rings and the rival's choices come, has exactly those that
  are allowed. The rest of what's allowed, such as which bubbles are on the rim, is only tested.
- **A course,** the steps that a wind gives a raft, has one for each lane that the raft spans, less one
  in a breeze and two in light air. The first veers exactly when one side has at least two more lanes,
  and to that side. The rest go with the wind.
- **A step.** When a raft steps alone, its bubbles go one cell the same way, and the other raft stays
  as it is. It runs aground exactly when its snail is snagged, which means held up by a reef or the
  shore. If it moves, its snagged bubbles are left loose, and any other bubble goes if it touches one
  that goes. With none snagged, nothing is left behind. A step that's refused changes nothing. Which
  bubbles count as snagged, and when the other raft blocks a step, are only tested.
- **A shared step.** All of both rafts' bubbles go one cell the same way. Each keeps its own and gains
  only loose ones. Two rafts that have a step the same way at the same moment both take it, unless
  they're jammed.
- **A shove** moves the other raft one cell, and a raft that's no bigger never shoves. One that a
  bigger raft tries moves both, unless they're jammed or a snail is feeding. When it tries, and what
  counts as a jam, are only tested.
- **A gust** gives the rafts the steps of their courses in order, and all of them unless a snail
  feeds. A snail ends no further away than its course and the shoves that it gets, and there are no
  more of those than steps in the other's course. After the moment in which a snail reaches the food,
  nothing steps, shoves or is collected. The record that the page previews and plays has no gap from
  start to end.
- **Collecting** moves nothing, and takes every loose bubble that touches the raft, apart from some that
  are set aside. That those are the ones pinched off in that turn is only tested.
- **A race** takes a trim exactly when it isn't over, it's that snail's turn and the trim is allowed. A
  snail can pass only if it has no trim to make. Nothing but the trims changes the sea before the wind
  blows. The race ends when a snail feeds or the winds run out, and the nearer snail wins. Whether a
  snail is on the food, and how far it is from it, are only tested.
- **The rival** only plans trims that the race will take. The only winds that it's given are the forecast
  of the race that it's asked about, and later winds make no difference to its plan. Its trim doesn't
  change that forecast, and the winds then come as forecast.
- **Fog.** A race is in fog, from start to end, exactly when its lagoon has fog, so never on a voyage.
  Its forecast then has this turn's wind alone, and no later wind makes any difference to the rival's plan.
  With or without fog, a lagoon has the same start and the same winds, and a trim in the same position leads
  to the same gust.
- **A kept race** is a journal of trims. The text that's written for an unfinished race reads back as
  the same journal. Any text at all gives either nothing, or a journal that plays out to an unfinished
  race, whose bubbles keep the rules above. Undo takes your last trim and the rival's answer out of a
  journal, and nothing else. When the page stores and loads that text, and that damage to it is noticed,
  are only tested.
- **Leaving.** A race is under way exactly when you've played a turn and it isn't over. The code for
  leaving such a race needs a yes from you. That Restart, Voyages, the chart room and links all use that
  code, and what the question says, are only tested.
- **Painting** a cell gives it the brush's mark, unless it has a snail. It changes no other cell, except
  that a snail which moves leaves water. That each side still has one snail is checked every time.
- **A lagoon of your own** can be raced exactly when no fault is found in its cells, and the page has no
  way round that check. Such a lagoon has food painted, and only in the last six columns. Each raft starts
  with all of its side's bubbles, and six at most. There are no more than 24 loose bubbles, and none
  touches a raft. It's only tested that the race has its reefs, shore, food, snails and loose bubbles
  where you painted them, that a snail which is cut off from the food is noticed, and that a good lagoon
  has no fault. So are which fault comes first, and which cells are marked.
- **Open Water** starts with 24 loose bubbles at most, whatever its luck, and none is cleared unless more
  were strewn. That a copy of a voyage is the same race, and has no fault, is only tested.
- **A link's text,** which is also what the shelf stores, reads back as the same name, cells, weather, fog
  and rival if the lagoon has no fault. Any text at all gives either nothing, or a lagoon with no fault. Its
  race has the same start and the same winds for everyone. Following a link stores nothing but the race.
  That damage is noticed, that the text survives in an address, and that the page asks the lagoon's own
  rival for its trims, are only tested.
- **The shelf.** Deleting a lagoon needs a yes, and so does saving under a name that's there. It says that
  it's full exactly when it has 12 and the name is new, and then stores nothing. It only reports a save
  that the browser took. That it finds all of your lagoons, that saving or deleting one leaves the others
  alone, and which one the question is about, are only tested.
- **A win's signature,** the text that it's logged under, is never the same for lagoons that differ in a
  cell, the weather, the fog or the rival. That wins are logged and looked up by it is only tested.

## What's only tested

site/src/rules/model.tests is a plain model of the game, which calls none of the program's rules. On
random seas, with reefs, foam and food, the program is compared with it for:

- Every moment of a gust: what's snagged, blocked, pinched off and collected, when a shove is tried,
  that only hooked rafts go as a pair, what happens in a jam, and who gets which loose bubbles.
- Which trims are allowed, the distance to the food, and whole races of random trims, with their 18
  turns.
- The losses, gains and tracks that the page is given to show.
- That the keen rival takes a win in this turn's wind, and else stops yours if it can, supposing that
  you don't trim. That includes a win at sunset, and a turn in fog.

site/src/rules/fault.tests has a plain model of the faults, with which 600 random lagoons are compared for
their first fault and its cells.

These have tests of their own:

- That the deeper rivals take a win, block, and see your answer, and that the cunning one prefers a
  sooner win, in a few positions. The dozy one may miss any of those.
- That each charted voyage can be won, that open water is new and can be crossed, and the mix of winds.
  That about 200 open waters are as they first were, and that those which lose foam stay even-handed.
- That the bubbles which you're told you'd lose and collect add up to your raft's new size.
- The page: that it shows the race's forecast in every turn of one race, its figures and sentences,
  where it draws your raft and its preview, a win, a loss and a tie, the logbook, and play by mouse,
  keys and one or two fingers.
- That 32 ways of pinching leave the race, the draft and its Undo alone. That a second press does nothing
  after the buttons that open or close something, by mouse and finger, at three screen sizes.
- That a journal gives the race that was played, and that a page which is reloaded after each of some
  random steps goes on like one that isn't. Also two tabs, full storage, and stored text that's cut
  short, altered or junk.
- The chart room: painting by mouse, finger and keys, Undo, names and weather numbers, and that a copy of
  any voyage is the same race. That random lagoons with no fault can be raced to their end.
- The shelf and links, with two tabs, two browsers, full storage and damaged text. That a race and a win
  from before the chart room still open, and that one link is still made and opened as it first was.
- Fog: the forecast up to sunset, the room's checkbox, copies and Undo, the shelf, links and wins. That the
  rival doesn't take fog for sunset. That a race, a draft, a saved lagoon, wins and a link from before fog
  still open, with text that the version before wrote.
- The two lines, the result card, the lagoon's place and the chart room, at about sixty screen sizes, with
  and without a touch screen. That nothing lies over a button at those sizes, and that none moves while
  it's held.

The rest of the picture was only checked by eye, and nobody has listened to the sounds.

## The code

site/src/rules has the game, with no vars or views. Start with sea.stet, race.stet and search.stet.
site/src/picture draws it, game.stet holds the page's state, and app.stet puts the views together.
That state is a journal of trims (rules/journal.stet), from which every position is worked out, and
which kept_race.stet stores. The chart room's rules start at rules/survey.stet and rules/fault.stet.
drawing.stet holds the draft, and shelf.stet and link.stet carry lagoons as rules/packed.stet writes them.
presses.stet hears every press first, notices a pinch, and drops the second half of a double press.

It uses Stet's look, dialogs, shortcuts and icons, and a toast for a bad link. It has no other toasts or
tooltips, since they would cover the lagoon, and the line below it already says what's happening. It
leaves out the undo history, since the journal that's kept already has every turn, and the chart room's
Undo brings back only part of the draft for a stroke. The shelf doesn't use `storage.records`, which shows
a save before it knows that the browser has taken it.
