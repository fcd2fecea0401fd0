// What has to stay in view, on screens of any size.
import test_tabs { BoundingBox, BrowserTab, css }
import ./helpers { click, open_game, pixel, sea, wait_for_turn, winning_turns }

with test_tabs

// The Nursery's food, which lies further west than any other voyage's.
const food: List<(Int, Int)> = [(17, 5), (18, 5), (17, 6), (18, 6), (19, 6), (17, 7), (18, 7)]

fn is_within(inner: BoundingBox, outer: BoundingBox) -> Bool {
  // Edges that meet can differ by a rounding.
  slack = 0.5
  inner.x >= outer.x - slack
    and inner.x + inner.width <= outer.x + outer.width + slack
    and inner.y >= outer.y - slack
    and inner.y + inner.height <= outer.y + outer.height + slack
}

fn window_of(width: Int, height: Int) -> BoundingBox {
  BoundingBox { x: 0.0, y: 0.0, width: F64(width), height: F64(height) }
}

fn cell_box(lagoon: BoundingBox, column: Int, row: Int) -> BoundingBox {
  (x, y) = pixel(lagoon, column, row)
  size = max(lagoon.width, lagoon.height) / 24.0
  BoundingBox {
    x: lagoon.x + x - size / 2.0,
    y: lagoon.y + y - size / 2.0,
    width: size,
    height: size,
  }
}

// What's off the screen or under the result card, of all that has to be seen or pressed.
fn hidden_at_finish(tab: BrowserTab, window: BoundingBox) -> List<Text> {
  (card, lagoon) = (tab.bounding_box(css("section")), tab.bounding_box(sea()))
  is_clear = [
    ("the card", is_within(card, window)),
    ("its buttons", tab.bounding_boxes(css("section button")).all(box => is_within(box, card))),
    (
      "the food",
      food.all(((column, row)) => is_beside(cell_box(lagoon, column, row), card, window)),
    ),
    ("the line", is_beside(tab.bounding_box(css("#headline")), card, window)),
    ("Undo", is_beside(tab.bounding_box("Undo"), card, window)),
  ]
  is_clear.filter(it => not it.1).map(it => "{it.0} at {window.width} by {window.height}")
}

fn is_beside(box: BoundingBox, card: BoundingBox, window: BoundingBox) -> Bool {
  is_within(box, window) and not box.overlaps(card)
}

fn play(tab: BrowserTab, turns: [List<(Int, Int)>]) {
  for cells in turns {
    for (column, row) in cells { click(tab, column, row) }
    wait_for_turn(tab)
  }
}

test "on a small phone held sideways, the result card leaves the finish in view" {
  set_time_limit(5m)
  tab = open_game()
  tab.resize(640, 360)
  play(tab, winning_turns)

  // The snail is on the food.
  expect tab.is_visible("The race is over.") and tab.is_visible("0 to go · 4 bubbles")
  expect hidden_at_finish(tab, window_of(640, 360)) == []
  for button in ["Race again", "Next voyage"] { tab.point_at(button, 5.0, 5.0) }
  tab.click("Undo")
  expect tab.texts(css("#headline")) != ["The race is over."]
}
