import test_tabs { css }
import ./helpers { open_game, wait_for_turn }

with test_tabs

test "the help opens and closes, and the page fits a phone" {
  set_time_limit(3m)
  tab = open_game()
  tab.resize(360, 700)
  tab.click("How to play")
  wait_for_turn(tab)
  expect tab.is_visible("Reefs pinch") and tab.is_visible("Chart your own lagoon")
  expect tab.has_text(css("dialog"), "Tick “Fog”")
  tab.press("escape")
  expect not tab.is_visible("Reefs pinch")
  expect not tab.overflows_horizontally(css("html, .dashboard li"))
}
