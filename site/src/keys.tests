// Playing a race by the keys.
import test_tabs { css }
import ./helpers { headline_of, open_game, title, violet_cells, wait_for_turn }

with test_tabs

test "the arrows aim, Enter adds and U undoes" {
  set_time_limit(3m)
  tab = open_game()
  for key in ["right", "down", "enter"] { tab.press(key) }
  wait_for_turn(tab)
  expect violet_cells(tab) == [(5, 8), (4, 9), (5, 9), (6, 10)]
  tab.press("u")
  expect title(tab) == "The Nursery · turn 1 of 18"
}

test "holding Enter doesn't pop the bubble that it picked up, and Escape puts it back" {
  set_time_limit(3m)
  tab = open_game()

  // With the lagoon on end, the bubble to the west of the snail is below it.
  tab.resize(390, 800)
  tab.press("down")
  tab.key_down("enter")
  tab.key_repeat("enter")
  tab.key_up("enter")
  expect headline_of(tab) == "Pop it, and you sail 1 cell."
  tab.press("escape")
  expect tab.has_text(css("#headline"), "Choose a ring to add")
}
