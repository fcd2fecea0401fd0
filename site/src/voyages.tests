import test_tabs { css }
import ./helpers { click, leave, open_game, title }

with test_tabs

test "choosing a voyage in the middle of a gust starts it afresh" {
  set_time_limit(3m)
  tab = open_game()
  click(tab, 4, 10)
  tab.click("Voyages")
  tab.click(css("button", showing: "The Narrows"))
  leave(tab)
  expect title(tab) == "The Narrows · turn 1 of 18"
  expect tab.has_text(css("#detail"), "Indigo tried") and tab.is_disabled("Undo")
}
