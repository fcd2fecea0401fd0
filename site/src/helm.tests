import test_tabs { css }
import ./helpers { click, open_game, tap, wait_for_turn }

with test_tabs

test "a tap says what a trim would do, and the button then makes it" {
  set_time_limit(3m)
  tab = open_game()
  tap(tab, 4, 10)
  expect tab.texts(css("#headline")) == ["Add it, and you sail 2 cells."]
  tab.click("Add it")
  expect tab.texts(css("#headline")) == ["You sail 2 cells."]

  // The raft is three lanes wide for the next breeze too.
  wait_for_turn(tab)
  expect tab.has_text(css("#detail"), "As you are, you'd sail 2 cells")
}

test "Undo and Restart bring back the first turn, even in the middle of a gust" {
  set_time_limit(3m)
  tab = open_game()
  first_turn = tab.screen()
  for button in ["Undo", "Restart"] {
    for lets_it_end in [false, true] {
      expect tab.is_disabled(button)
      click(tab, 4, 10)
      if lets_it_end { wait_for_turn(tab) }
      tab.click(button)
      wait_for_turn(tab)
      expect tab.screen() == first_turn
    }
  }
}
