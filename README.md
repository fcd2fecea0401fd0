# Rafts of Bubbles

A turn-based race between two violet sea snails, drawn on a canvas. Reshape your raft to catch the
wind, shove your rival, steal the bubbles that the reefs pinch off, and get to the food first. There
are five charted voyages, open water that's new each time, and four rivals.

It's written in Stet, whose pages are experimental. It has been tried only in Chromium.

    stet run --watch    # serves it at http://127.0.0.1:8080
    stet test           # needs Node 22.15 or later, and Chromium
    stet prove

## Playing

Each turn the rival changes one bubble on its raft's rim, you change one on yours, and the wind
blows. Click a ring to **add** a bubble. Click or drag one of your own to **move** it, or click it
twice to **pop** it. Pointing shows where both rafts would end up. With a finger, the first tap shows
that and the second confirms it. The arrow keys and Enter work too, and U undoes a turn. From the
second turn on, "As you are" says what the wind would do with no trim, whatever you have lined up.

- **Sail.** A gale pushes a raft a cell for each lane of wind that it covers. A breeze gives one cell
  fewer, and light air two fewer. Every fifth wind blows away from the food.
- **Rudder.** With at least two more lanes on one side of the snail than on the other, the first step
  veers to that side.
- **Reefs** and the shore pinch off the bubbles that hit them, and any that hung from those. A raft
  runs aground if the snail itself is held up.
- **Loose bubbles** stay put, and join a raft that touches them when it trims, steps or comes to rest.
  Coming to rest doesn't collect one that was pinched off in the same turn.
- **Shoves.** A raft with more bubbles pushes the other along, and otherwise it's blocked. The rival
  gets a cell that both are heading for. You can only add bubbles while you have fewer than six.
- **Hooks.** Two rafts are hooked for a heading when each is in the way of the other's step that way,
  counting the loose bubbles that the step would take along. If both have a step that way at the same
  moment, both take it, whatever their sizes. If only one has, and it has more bubbles, it shoves, and
  both go one cell. Otherwise it's blocked. As with any shove, the other raft first tries any step
  that it has another way. Loose bubbles come along, and the rival gets a piece that both touch.
- **Jams.** If a reef or the shore would hold up any bubble of either hooked raft, even through loose
  ones, they don't take that step together. Each tries it alone, by the rules for reefs and shoves.
- You can't pass, unless you have no change to make. After 18 turns the nearer snail wins.

The browser keeps your quickest win on each voyage, with or without Undo. It doesn't keep a race that's
under way.

## What's proved

These hold for every call that returns. Nothing is proved about panics.

- A raft never overlaps the other raft, a loose bubble, a reef or the shore.
- Every bubble of a raft is connected to its snail. The number of steps that a wind gives a raft is the
  span of those bubbles across it, less that wind's slack.
- When a raft steps alone, its bubbles all go one cell the same way, and the other raft stays as it is.
  None vanishes, and none is left behind unless one is snagged. A step that's refused changes nothing.
- When rafts step together, all of their bubbles go one cell the same way. Each keeps its own and gains
  only loose ones, and none of those vanishes.
- Two rafts that have a step the same way at the same moment both take it, unless a reef or the shore
  would hold up a bubble of either. With that same exception, a shove that a bigger raft tries moves
  both, until a snail is feeding. A raft that's no bigger never shoves.
- The only winds that the rival's search is given are the race's forecast. The rival's trim doesn't
  change that forecast, and the winds that then come are the ones that it gave.

## What's only tested

- When a bubble is snagged, when a step is refused, and which trims are allowed.
- Veering, when a shove is tried, collecting, how a gust strings its steps together, and who wins.
- That only hooked rafts go as a pair, what happens in a jam, and who gets which loose bubbles. Gusts in
  crowded, random seas are compared with a plain model.
- That the rival takes a win and blocks yours, and that each charted voyage can be won.
- That only adding and popping change the number of bubbles, over whole races of random trims.
- The page: that it shows that same forecast, its figures and sentences, where it draws your raft and
  its preview, and play by mouse, finger and keys.

The rest of the picture was only checked by eye, and nobody has listened to the sounds.

## The code

site/src/rules has the game, with no vars or views. Start with sea.stet, race.stet and search.stet.
site/src/picture draws it, game.stet holds the page's state, and app.stet puts the views together.

It uses Stet's look, dialogs, shortcuts, icons and undo history. It leaves out toasts and tooltips,
since they would cover the lagoon, and the line below it already says what's happening.
