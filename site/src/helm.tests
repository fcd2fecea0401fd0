import test_tabs { css }
import ./helpers { open_game, tap }

with test_tabs

test "a tap says what a trim would do, and the button then makes it" {
  tab = open_game()
  tap(tab, 4, 10)
  expect tab.texts(css("#headline")) == ["Add it, and you sail 2 cells."]
  tab.click("Add it")
  expect tab.texts(css("#headline")) == ["You sail 2 cells."]
}
