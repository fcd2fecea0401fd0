// Open Water is new each time that it's chosen, and a copy of it is the same race.
import test_tabs
import ./helpers {
  choose, kept_cells, kept_position, leave, make_trim, open_game, open_room, play_any_trim, title,
  verdict, wait_for_turn,
}
import ./rules/helpers as rules_helpers { survey_of }
import ./rules/sealed { unseal }

with test_tabs

test "open water is new each time that it's chosen, and Restart keeps it" {
  set_time_limit(5m)
  tab = open_game()
  choose(tab, :open_water)
  first = tab.screen()

  // Restart is only offered once there's a turn to take back.
  for key in ["right", "enter"] { tab.press(key) }
  tab.click("Restart")
  leave(tab)
  expect tab.screen() == first
  choose(tab, :open_water)
  expect tab.screen() != first
}

test "a copy of open water is its start, where the same trims give the same position" {
  set_time_limit(5m)
  tab = open_game()
  choose(tab, :open_water)
  trims = [play_any_trim(tab), play_any_trim(tab)]
  (third_turn, position) = (tab.screen(), kept_position(tab))
  open_room(tab)
  tab.click("Copy this race")
  tab.click("Close")
  expect title(tab) == "Open Water · turn 3 of 18" and tab.screen() == third_turn

  open_room(tab)
  tab.click("Sail it")
  leave(tab)
  expect title(tab) == "Open Water · turn 1 of 18"
  for trim in trims {
    make_trim(tab, trim)
    wait_for_turn(tab)
  }

  expect tab.screen() == third_turn and kept_position(tab) == position
}

test "a copy of the open water that had 26 loose bubbles is ready to sail" {
  set_time_limit(3m)
  kept = `{"journal":{"voyage":"open_water","luck":33161,"turns":[]},"checksum":2557842452}`
  tab = open_game(stored: [("race", kept)])
  expect title(tab) == "Open Water · turn 1 of 18"
  open_room(tab)
  tab.click("Copy this race")
  expect verdict(tab) == "It's ready to sail." and tab.value("Weather") == "33161"
  start = unseal(kept)?.race() else panic("the race can go on")
  expect kept_cells(tab) == survey_of(start.sea)
}
