import test_tabs { css }
import ./helpers { click, open_game, open_third_turn, point, tap, wait_for_turn }

with test_tabs

test "a tap says what a trim would do, and the button then makes it" {
  set_time_limit(3m)
  tab = open_game()
  tap(tab, 4, 10)
  expect tab.texts(css("#headline")) == ["Add it, and you sail 2 cells."]
  tab.click("Add it")
  expect tab.texts(css("#headline")) == ["You sail 2 cells."]

  // The raft is three lanes wide for the next breeze too.
  wait_for_turn(tab)
  expect tab.has_text(css("#detail"), "As you are, you'd sail 2 cells")
}

test "the headline follows a ring that's pointed at or tapped, and the line below doesn't" {
  set_time_limit(3m)
  tab = open_third_turn()
  detail =
    "Mauve tried 9 shapes and added a bubble. As you are, you'd sail 1 cell and collect 1 bubble."
  expect tab.texts(css("#detail")) == [detail]
  if each(true, false) { point(tab, 5, 9) } else { tap(tab, 5, 9) }
  expect tab.texts(css("#headline")) == ["Add it, and you sail 2 cells and collect 1 bubble."]
  expect tab.texts(css("#detail")) == [detail]
}

test "Undo and Restart bring back the first turn, even in the middle of a gust" {
  set_time_limit(3m)
  tab = open_game()
  first_turn = tab.screen()
  for button in ["Undo", "Restart"] {
    for lets_it_end in [false, true] {
      expect tab.is_disabled(button)
      click(tab, 4, 10)
      if lets_it_end { wait_for_turn(tab) }
      tab.click(button)
      wait_for_turn(tab)
      expect tab.screen() == first_turn
    }
  }
}
