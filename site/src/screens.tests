// What has to stay in view, on screens of any size.
import test_tabs { BoundingBox, BrowserTab, css }
import ./helpers {
  Device, easel, finish_long_race, headline_of, long_race, open_game, open_room, pixel, play,
  screen_sizes, sea, tap, winning_turns,
}
import ./rules/own_lagoon { OwnLagoon }
import ./rules/helpers as rules_helpers { outermost, plain_nursery, random_positions }
import ./rules/journal { Journal }

with test_tabs

// Every cell where a lagoon may have food.
const food: List<(Int, Int)> = List.filled_by(6 * 13, i => (17 + i % 6, i / 6))

fn is_within(inner: BoundingBox, outer: BoundingBox) -> Bool {
  // Edges that meet can differ by a rounding.
  slack = 0.5
  inner.x >= outer.x - slack
    and inner.x + inner.width <= outer.x + outer.width + slack
    and inner.y >= outer.y - slack
    and inner.y + inner.height <= outer.y + outer.height + slack
}

fn window_of(width: Int, height: Int) -> BoundingBox {
  BoundingBox { x: 0.0, y: 0.0, width: F64(width), height: F64(height) }
}

fn cell_box(lagoon: BoundingBox, column: Int, row: Int) -> BoundingBox {
  (x, y) = pixel(lagoon, column, row)
  size = max(lagoon.width, lagoon.height) / 24.0
  BoundingBox {
    x: lagoon.x + x - size / 2.0,
    y: lagoon.y + y - size / 2.0,
    width: size,
    height: size,
  }
}

// What's off the screen or under the result card, of all that has to be seen or pressed.
fn hidden_at_finish(tab: BrowserTab, window: BoundingBox) -> List<Text> {
  (card, lagoon) = (tab.bounding_box(css("section")), tab.bounding_box(sea()))
  is_clear = [
    ("the card", is_within(card, window)),
    ("its buttons", tab.bounding_boxes(css("section button")).all(box => is_within(box, card))),
    (
      "the food",
      food.all(((column, row)) => is_beside(cell_box(lagoon, column, row), card, window)),
    ),
    ("the line", is_beside(tab.bounding_box(css("#headline")), card, window)),
    ("Undo", is_beside(tab.bounding_box("Undo"), card, window)),
  ]
  is_clear.filter(it => not it.1).map(it => "{it.0} at {window.width} by {window.height}")
}

fn is_beside(box: BoundingBox, card: BoundingBox, window: BoundingBox) -> Bool {
  is_within(box, window) and not box.overlaps(card)
}

test "on a small phone held sideways, the result card leaves the finish in view" {
  set_time_limit(5m)
  tab = open_game()
  tab.resize(640, 360)
  play(tab, winning_turns)

  // The snail is on the food.
  expect tab.is_visible("The race is over.") and tab.is_visible("0 to go · 4 bubbles")
  expect hidden_at_finish(tab, window_of(640, 360)) == []
  for button in ["Race again", "Next voyage"] { tab.point_at(button, 5.0, 5.0) }
  tab.click("Undo")
  expect headline_of(tab) != "The race is over."
}

test "at any size, the longest result card leaves the food, the line and Undo clear" {
  set_time_limit(5m)
  tab = open_game(Device { has_touch_screen: each(false, true) }, race: long_race(18))
  finish_long_race(tab)
  expect tab.is_visible("Mauve dines tonight") and tab.has_text(css("section"), "The sun set")

  tab.point_at(css("main"), 1.0, 1.0)
  var hidden = List<Text>()
  for (width, height) in screen_sizes() {
    tab.resize(width, height)
    hidden.append(hidden_at_finish(tab, window_of(width, height)))
  }

  expect hidden.join(", ") == ""
}

// Which of the two lines are cut off, off the screen, or over something else.
fn cut_off_lines(tab: BrowserTab, window: BoundingBox) -> List<Text> {
  frame = tab.bounding_box(css(".words"))
  others = tab.bounding_boxes(css("footer button, #sea, .dashboard"))
  var cut_off = List<Text>()
  for name in ["#headline", "#detail"] {
    line = tab.bounding_box(css(name))
    if not (is_within(line, frame) and others.all(other => is_beside(line, other, window))) {
      cut_off.push("{name} at {window.width} by {window.height}")
    }
  }

  cut_off
}

test "on a small phone, both lines are whole with a bubble in hand" {
  set_time_limit(5m)
  tab = open_game()
  tab.resize(360, 640)
  play(tab, winning_turns[..6])
  lagoon = tab.bounding_box(sea())
  tap(tab, 12, 8)
  expect tab.is_visible("Pop it, and you sail 2 cells, run aground and lose 6 bubbles.")
  expect tab.texts(css("#detail"))[0]
    .ends_with("As you are, you'd sail 6 cells, lose 4 bubbles and reach the food.")
  expect cut_off_lines(tab, window_of(360, 640)) == []
  expect tab.attribute(css(".words"), "style") == "--scale: 1;"
  expect tab.bounding_box(sea()) == lagoon
}

test "at any size, both lines are whole, and lining a trim up leaves the lagoon where it is" {
  set_time_limit(5m)

  // A search of a million trims in random races found no lines that were much longer than these.
  (journal, _) = random_positions(:nursery, 9)[31]
  tab = open_game(Device { has_touch_screen: each(false, true) }, race: journal)
  var cut_off = List<Text>()
  for (width, height) in screen_sizes() {
    tab.resize(width, height)
    lagoon = tab.bounding_box(sea())
    tap(tab, 12, 9)
    tap(tab, 13, 9)
    expect tab.texts(css(".words p")).map(line => line.size) == [118, 203]
    expect tab.bounding_box(sea()) == lagoon
    cut_off.append(cut_off_lines(tab, window_of(width, height)))
    tab.press("escape")
  }

  expect cut_off.join(", ") == ""
}

test "at any size, the widest name leaves the race and its result card in view" {
  set_time_limit(5m)
  lagoon = OwnLagoon { name: outermost().name, weather: 8, rival: :dozy, survey: plain_nursery() }

  renamed = Journal { ..long_race(18), voyage: none, lagoon }
  tab = open_game(Device { has_touch_screen: true }, race: renamed)
  finish_long_race(tab)
  expect tab.is_visible("Chart room")

  tab.point_at(css("main"), 1.0, 1.0)
  var hidden = List<Text>()
  for (width, height) in screen_sizes() {
    tab.resize(width, height)
    window = window_of(width, height)
    hidden.append(
      hidden_at_finish(tab, window)
        + crowded(tab, "#turn, main > header button, .standing, footer button", window)
    )
  }

  expect hidden.join(", ") == ""
}

// Which of these elements are off the screen, or over another of them.
fn crowded(tab: BrowserTab, selector: Str, window: BoundingBox) -> List<Text> {
  boxes = tab.bounding_boxes(css(selector))
  var found = List<Text>()
  for i, box in boxes {
    if not is_within(box, window) or boxes[..i].any(other => box.overlaps(other)) {
      found.push("part {i} at {window.width} by {window.height}")
    }
  }

  found
}

test "at any size, all of the chart room is in view, with a draft that's large enough to paint" {
  set_time_limit(5m)
  tab = open_game(Device { has_touch_screen: each(false, true) })
  open_room(tab)
  tab.click("Copy link")
  tab.point_at(css("dialog h2"), 1.0, 1.0)
  var hidden = List<Text>()
  for (width, height) in screen_sizes() {
    tab.resize(width, height)
    hidden.append(
      crowded(
        tab,
        "dialog :is(h2, button, input, select, .fog span, li, #draft, #verdict)",
        window_of(width, height),
      )
    )
    draft = tab.bounding_box(easel())
    expect max(draft.width, draft.height) >= 340.0
    expect not tab.overflows_horizontally(css("dialog, dialog button, dialog label"))
  }

  expect hidden.join(", ") == ""
}
