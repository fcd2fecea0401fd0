// Trimming by mouse or by one finger, and what the lagoon then shows.
import test_tabs { css, wait }
import ./helpers {
  cells_colored, click, desktop, headline_of, open_game, open_third_turn, pixel, point, sea, slide,
  tap, title, touch, violet_cells, wait_for_turn,
}

with test_tabs

// The player's snail starts at (3, 9), and the first wind is a breeze to the east.
const at_start: List<(Int, Int)> = [(3, 8), (2, 9), (3, 9)]

test "a click beside the raft adds a bubble, and three lanes sail two cells" {
  set_time_limit(3m)
  tab = open_game()
  expect violet_cells(tab) == at_start
  click(tab, 4, 10)
  wait_for_turn(tab)
  expect violet_cells(tab) == [(5, 8), (4, 9), (5, 9), (6, 10)]
}

test "a bubble is moved by a drag, or by two clicks" {
  set_time_limit(3m)
  tab = open_game()
  if each(true, false) {
    point(tab, 2, 9)
    tab.pointer_down()
    point(tab, 4, 10)
    tab.pointer_up()
  } else {
    click(tab, 2, 9)
    click(tab, 4, 10)
  }

  wait_for_turn(tab)
  expect violet_cells(tab) == [(5, 8), (5, 9), (6, 10)]
}

test "a second click on a bubble pops it, and a third does nothing" {
  set_time_limit(3m)
  tab = open_game()
  for _ in 0..3 { click(tab, 2, 9) }
  wait_for_turn(tab)
  expect violet_cells(tab) == [(4, 8), (4, 9)]
}

test "a bubble that's dropped far away, or off the canvas, goes back" {
  set_time_limit(3m)
  tab = open_game()
  point(tab, 2, 9)
  tab.pointer_down()
  tab.point_at(sea(), 500.0, each(300.0, -20.0))
  tab.pointer_up()
  wait_for_turn(tab)
  expect violet_cells(tab) == at_start
}

test "a finger has to tap twice, and an interrupted touch counts for nothing" {
  set_time_limit(3m)
  tab = open_game()
  tab.resize(390, 800)
  tap(tab, 4, 10)
  touch(tab, 4, 10)
  tab.cancel_touch()
  wait_for_turn(tab)
  expect violet_cells(tab) == at_start
  tap(tab, 4, 10)
  tap(tab, 4, 10)
  wait_for_turn(tab)
  expect violet_cells(tab) == [(5, 8), (4, 9), (5, 9), (6, 10)]
}

test "a finger can drag a bubble to a ring" {
  set_time_limit(3m)
  tab = open_game()
  touch(tab, 2, 9)
  slide(tab, 4, 10)
  tab.finger_up()
  wait_for_turn(tab)
  expect violet_cells(tab) == [(5, 8), (5, 9), (6, 10)]
}

test "the shadow of a lined-up raft lies where it then sails to" {
  set_time_limit(3m)
  tab = open_game()
  point(tab, 4, 10)
  wait(1s)
  expect cells_colored(tab, color => 60 < color.a < 140 and color.r > color.g)
    == [(5, 8), (4, 9), (5, 9), (6, 10)]
}

test "a press that slips over a bubble's edge doesn't move it" {
  set_time_limit(3m)
  tab = open_game()
  (x, y) = pixel(tab.bounding_box(sea()), 3, 8)
  edge = (x + pixel(tab.bounding_box(sea()), 4, 8).0) / 2.0
  tab.point_at(sea(), edge - 2.0, y)
  tab.pointer_down()
  tab.point_at(sea(), edge + 3.0, y)
  tab.pointer_up()
  expect tab.is_visible("Pop it")
}

test "hooked rafts are previewed as sailing together, and then do" {
  set_time_limit(3m)
  tab = open_third_turn()
  arrived: List<(Int, Int)> = [(4, 6), (6, 6), (7, 6), (4, 7), (5, 7), (6, 7), (6, 8)]
  point(tab, 3, 6)
  wait(1s)
  expect headline_of(tab) == "Add it, and you sail 1 cell and collect 1 bubble."
  click(tab, 3, 6)
  wait_for_turn(tab)
  expect violet_cells(tab) == arrived
  expect tab.texts(css(".standing")) == ["You 11 to go · 7 bubbles", "Mauve 12 to go · 6 bubbles"]
}

test "the right button puts a held bubble back, even on a ring" {
  set_time_limit(3m)
  tab = open_game(desktop)
  click(tab, 2, 9)
  point(tab, 12, 3)
  expect headline_of(tab) == "Choose a ring to move this bubble to."
  point(tab, 4, 10)
  tab.right_click(sea())
  wait_for_turn(tab)
  expect title(tab) == "The Nursery · turn 1 of 18"
  expect headline_of(tab) == "Choose a ring to add a bubble, or pick one up to move or pop it."
}
