// What has to stay in view, on screens of any size.
import random
import test_tabs { BoundingBox, BrowserTab, css, wait }
import ./helpers {
  Device, easel, finish_long_race, long_race, middle_of, open_game, open_room, pixel, play,
  point_in_window, press_at, sea, sideways_phone, spots_on, tap, wait_for_turn, winning_turns,
}
import ./rules/own_lagoon { OwnLagoon }
import ./rules/helpers as rules_helpers { outermost, plain_nursery, random_positions }
import ./rules/journal { Journal }

with test_tabs

// Every cell where a lagoon may have food.
const food: List<(Int, Int)> = List.filled_by(6 * 13, i => (17 + i % 6, i / 6))

fn is_within(inner: BoundingBox, outer: BoundingBox) -> Bool {
  // Edges that meet can differ by a rounding.
  slack = 0.5
  inner.x >= outer.x - slack
    and inner.x + inner.width <= outer.x + outer.width + slack
    and inner.y >= outer.y - slack
    and inner.y + inner.height <= outer.y + outer.height + slack
}

fn window_of(width: Int, height: Int) -> BoundingBox {
  BoundingBox { x: 0.0, y: 0.0, width: F64(width), height: F64(height) }
}

fn cell_box(lagoon: BoundingBox, column: Int, row: Int) -> BoundingBox {
  (x, y) = pixel(lagoon, column, row)
  size = max(lagoon.width, lagoon.height) / 24.0
  BoundingBox {
    x: lagoon.x + x - size / 2.0,
    y: lagoon.y + y - size / 2.0,
    width: size,
    height: size,
  }
}

// What's off the screen or under the result card, of all that has to be seen or pressed.
fn hidden_at_finish(tab: BrowserTab, window: BoundingBox) -> List<Text> {
  (card, lagoon) = (tab.bounding_box(css("section")), tab.bounding_box(sea()))
  is_clear = [
    ("the card", is_within(card, window)),
    ("its buttons", tab.bounding_boxes(css("section button")).all(box => is_within(box, card))),
    (
      "the food",
      food.all(((column, row)) => is_beside(cell_box(lagoon, column, row), card, window)),
    ),
    ("the line", is_beside(tab.bounding_box(css("#headline")), card, window)),
    ("Undo", is_beside(tab.bounding_box("Undo"), card, window)),
  ]
  is_clear.filter(it => not it.1).map(it => "{it.0} at {window.width} by {window.height}")
}

fn is_beside(box: BoundingBox, card: BoundingBox, window: BoundingBox) -> Bool {
  is_within(box, window) and not box.overlaps(card)
}

test "on a small phone held sideways, the result card leaves the finish in view" {
  set_time_limit(5m)
  tab = open_game()
  tab.resize(640, 360)
  play(tab, winning_turns)

  // The snail is on the food.
  expect tab.is_visible("The race is over.") and tab.is_visible("0 to go · 4 bubbles")
  expect hidden_at_finish(tab, window_of(640, 360)) == []
  for button in ["Race again", "Next voyage"] { tab.point_at(button, 5.0, 5.0) }
  tab.click("Undo")
  expect tab.texts(css("#headline")) != ["The race is over."]
}

// Both sides of each size at which the layout has changed, and then some at random.
fn screen_sizes() -> List<(Int, Int)> {
  var sizes = List<(Int, Int)>()
  for width in [360, 640, 672, 673, 928, 929, 1920] {
    for height in [360, 480, 481, 544, 545, 640, 1200] { sizes.push((width, height)) }
  }

  var rng = random.new(1)
  for _ in 0..15 { sizes.push((rng.between(360, 1400), rng.between(360, 1000))) }
  sizes.filter(((width, height)) => max(width, height) >= 640)
}

test "at any size, the longest result card leaves the food, the line and Undo clear" {
  set_time_limit(5m)
  tab = open_game(Device { has_touch_screen: each(false, true) }, race: long_race(18))
  finish_long_race(tab)
  expect tab.is_visible("Mauve dines tonight") and tab.has_text(css("section"), "The sun set")

  tab.point_at(css("main"), 1.0, 1.0)
  var hidden = List<Text>()
  for (width, height) in screen_sizes() {
    tab.resize(width, height)
    hidden.append(hidden_at_finish(tab, window_of(width, height)))
  }

  expect hidden.join(", ") == ""
}

// Which of the two lines are cut off, off the screen, or over something else.
fn cut_off_lines(tab: BrowserTab, window: BoundingBox) -> List<Text> {
  frame = tab.bounding_box(css(".words"))
  others = tab.bounding_boxes(css("footer button, #sea, .dashboard"))
  var cut_off = List<Text>()
  for name in ["#headline", "#detail"] {
    line = tab.bounding_box(css(name))
    if not (is_within(line, frame) and others.all(other => is_beside(line, other, window))) {
      cut_off.push("{name} at {window.width} by {window.height}")
    }
  }

  cut_off
}

test "on a small phone, both lines are whole with a bubble in hand" {
  set_time_limit(5m)
  tab = open_game()
  tab.resize(360, 640)
  play(tab, winning_turns[..6])
  lagoon = tab.bounding_box(sea())
  tap(tab, 12, 8)
  expect tab.is_visible("Pop it, and you sail 2 cells, run aground and lose 6 bubbles.")
  expect tab.texts(css("#detail"))[0]
    .ends_with("As you are, you'd sail 6 cells, lose 4 bubbles and reach the food.")
  expect cut_off_lines(tab, window_of(360, 640)) == []
  expect tab.attribute(css(".words"), "style") == "--scale: 1;"
  expect tab.bounding_box(sea()) == lagoon
}

test "at any size, both lines are whole, and lining a trim up leaves the lagoon where it is" {
  set_time_limit(5m)

  // A search of a million trims in random races found no lines that were much longer than these.
  (journal, _) = random_positions(:nursery, 9)[31]
  tab = open_game(Device { has_touch_screen: each(false, true) }, race: journal)
  var cut_off = List<Text>()
  for (width, height) in screen_sizes() {
    tab.resize(width, height)
    lagoon = tab.bounding_box(sea())
    tap(tab, 12, 9)
    tap(tab, 13, 9)
    expect tab.texts(css(".words p")).map(line => line.size) == [118, 203]
    expect tab.bounding_box(sea()) == lagoon
    cut_off.append(cut_off_lines(tab, window_of(width, height)))
    tab.press("escape")
  }

  expect cut_off.join(", ") == ""
}

test "at any size, the widest name leaves the race and its result card in view" {
  set_time_limit(5m)
  lagoon = OwnLagoon { name: outermost().name, weather: 8, rival: :dozy, survey: plain_nursery() }

  renamed = Journal { ..long_race(18), voyage: none, lagoon }
  tab = open_game(Device { has_touch_screen: true }, race: renamed)
  finish_long_race(tab)
  expect tab.is_visible("Chart room")

  tab.point_at(css("main"), 1.0, 1.0)
  var hidden = List<Text>()
  for (width, height) in screen_sizes() {
    tab.resize(width, height)
    window = window_of(width, height)
    hidden.append(
      hidden_at_finish(tab, window)
        + crowded(tab, "#turn, main > header button, .standing, footer button", window)
    )
  }

  expect hidden.join(", ") == ""
}

// Which of these elements are off the screen, or over another of them.
fn crowded(tab: BrowserTab, selector: Str, window: BoundingBox) -> List<Text> {
  boxes = tab.bounding_boxes(css(selector))
  var found = List<Text>()
  for i, box in boxes {
    if not is_within(box, window) or boxes[..i].any(other => box.overlaps(other)) {
      found.push("part {i} at {window.width} by {window.height}")
    }
  }

  found
}

test "at any size, all of the chart room is in view, with a draft that's large enough to paint" {
  set_time_limit(5m)
  tab = open_game(Device { has_touch_screen: each(false, true) })
  open_room(tab)
  tab.click("Copy link")
  tab.point_at(css("dialog h2"), 1.0, 1.0)
  var hidden = List<Text>()
  for (width, height) in screen_sizes() {
    tab.resize(width, height)
    hidden.append(
      crowded(
        tab,
        "dialog :is(h2, button, input, select, .fog span, li, #draft, #verdict)",
        window_of(width, height),
      )
    )
    draft = tab.bounding_box(easel())
    expect max(draft.width, draft.height) >= 340.0
    expect not tab.overflows_horizontally(css("dialog, dialog button, dialog label"))
  }

  expect hidden.join(", ") == ""
}

test "on a low screen, Voyages and How to play open from their middles and near any edge" {
  set_time_limit(5m)
  device = each(
    sideways_phone,
    Device { width: 640, height: 360, has_touch_screen: true },
    Device { width: 667, height: 375, has_touch_screen: true },
    Device { width: 932, height: 430, has_touch_screen: true },
    Device { width: 1000, height: 500, has_touch_screen: false },
  )
  tab = open_game(device)
  for name in ["Voyages", "How to play"] {
    for spot in spots_on(tab.bounding_box(name), 2.0) {
      press_at(tab, device, spot)
      expect tab.texts(css("dialog h2")) == [name]
      tab.press("escape")
      wait(1s)
    }
  }
}

test "a slow click on the very end of a wide button counts" {
  set_time_limit(3m)
  tab = open_game()
  tab.resize(1400, 800)
  open_room(tab)
  tab.point_at("Sail it", 1.0, tab.bounding_box("Sail it").height / 2.0)
  tab.pointer_down()
  wait(1s)
  tab.pointer_up()
  expect tab.count(css("dialog")) == 0
}

// Each thing that the page can have in front, and the element that holds its buttons.
table Showing | front: Str {
  race        | "main"
  result      | "section"
  question    | "dialog"
  voyages     | "dialog"
  help        | "dialog"
  room        | "dialog"
}

fn open_showing(showing: Showing, has_touch_screen: Bool) -> BrowserTab {
  tab = open_game(Device { has_touch_screen }, race: long_race(18))
  match showing {
    :race => {}
    :result => finish_long_race(tab)
    :question => tab.click("Restart")
    :voyages => tab.click("Voyages")
    :help => tab.click("How to play")
    :room => open_room(tab)
  }

  wait_for_turn(tab)
  tab
}

test "at any size, no button shares its place with anything else, even what can't be seen" {
  set_time_limit(10m)
  showing = each(Showing.all)
  tab = open_showing(showing, each(false, true))
  point_in_window(tab, (1.0, 1.0))
  var covered = List<Text>()
  for (width, height) in screen_sizes() {
    tab.resize(width, height)

    // These are the buttons, and all that's neither round one nor in one. The toasts' holder and an
    // option have no box to measure.
    parts = tab.bounding_boxes(css("{showing.front} :not(:has(button, .toasts), button *, option)"))
    for i, button in tab.bounding_boxes(css("{showing.front} button")) {
      if parts.count(part => part.overlaps(button)) != 1 {
        covered.push("button {i} at {width} by {height}")
      }
    }
  }

  expect covered.join(", ") == ""
}

test "no button moves from under a press while it's held" {
  set_time_limit(5m)
  showing = each(Showing.all)
  tab = open_showing(showing, false)
  buttons = css("{showing.front} button")
  at_rest = tab.bounding_boxes(buttons)
  for box in at_rest {
    (x, y) = middle_of(box)
    point_in_window(tab, (x, y))
    tab.pointer_down()
    wait(500ms)
    expect tab.bounding_boxes(buttons) == at_rest

    // It's let go beside the button, so that nothing happens.
    point_in_window(tab, (x, box.y - 2.0))
    tab.pointer_up()
  }
}
