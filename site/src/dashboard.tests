import test_tabs { css }
import ./helpers { click, open_game, point, wait_for_turn }

with test_tabs

test "the forecast follows the shape that's lined up, and moves on after a turn" {
  set_time_limit(3m)
  tab = open_game()
  expect tab.texts(css("li")) == [
    "Now Breeze 2 wide → 1 cell",
    "Next Breeze 2 wide → 1 cell",
    "Then Light air 2 wide → 0 cells",
  ]
  expect tab.name_of(css("li:nth-child(2) .vane")) == "To the north-east"

  // A bubble due east of the snail widens the raft only for the wind that isn't to the east.
  point(tab, 4, 9)
  expect tab.texts(css(".push")) == ["2 wide → 1 cell", "3 wide → 2 cells", "2 wide → 0 cells"]
  point(tab, 4, 10)
  expect tab.texts(css(".push"))[0] == "3 wide → 2 cells"
  click(tab, 4, 10)
  wait_for_turn(tab)
  expect tab.name_of(css("li:first-child .vane")) == "To the north-east"
}

test "the standings count each snail's bubbles, and its cells to the food" {
  set_time_limit(3m)
  tab = open_game()
  expect tab.texts(css(".standing")) == ["You 15 to go · 3 bubbles", "Mauve 15 to go · 3 bubbles"]
  for _ in 0..2 { click(tab, 3, 8) }
  wait_for_turn(tab)
  expect tab.texts(css(".standing")) == ["You 15 to go · 2 bubbles", "Mauve 13 to go · 4 bubbles"]
  expect tab.texts(css("#turn")) == ["The Nursery · turn 2 of 18"]
}
