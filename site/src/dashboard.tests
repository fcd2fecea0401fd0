import test_tabs { css }
import ./helpers {
  click, first_forecast_in_fog, forecast, headline_of, long_race, open_game, open_new_room,
  open_room, play_any_trim, point, title, wait_for_turn,
}
import ./rules/journal { Journal }
import ./rules/own_lagoon { OwnLagoon }

with test_tabs

test "the forecast follows the shape that's lined up, and moves on after a turn" {
  set_time_limit(3m)
  tab = open_game()
  expect tab.texts(css("li")) == [
    "Now Breeze 2 wide → 1 cell",
    "Next Breeze 2 wide → 1 cell",
    "Then Light air 2 wide → 0 cells",
  ]
  expect tab.name_of(css("li:nth-child(2) .vane")) == "To the north-east"

  // A bubble due east of the snail widens the raft only for the wind that isn't to the east.
  point(tab, 4, 9)
  expect tab.texts(css(".push")) == ["2 wide → 1 cell", "3 wide → 2 cells", "2 wide → 0 cells"]
  point(tab, 4, 10)
  expect tab.texts(css(".push"))[0] == "3 wide → 2 cells"
  click(tab, 4, 10)
  wait_for_turn(tab)
  expect tab.name_of(css("li:first-child .vane")) == "To the north-east"
}

test "the standings count each snail's bubbles, and its cells to the food" {
  set_time_limit(3m)
  tab = open_game()
  expect tab.texts(css(".standing")) == ["You 15 to go · 3 bubbles", "Mauve 15 to go · 3 bubbles"]
  for _ in 0..2 { click(tab, 3, 8) }
  wait_for_turn(tab)
  expect tab.texts(css(".standing")) == ["You 15 to go · 2 bubbles", "Mauve 13 to go · 4 bubbles"]
  expect title(tab) == "The Nursery · turn 2 of 18"
}

test "a race in fog shows one wind at a time, whatever then happens to the draft" {
  set_time_limit(3m)
  tab = open_new_room()
  tab.click("Fog")
  tab.type("Name", "Mist")
  tab.click("Sail it")
  wait_for_turn(tab)
  expect forecast(tab) == first_forecast_in_fog
  point(tab, 4, 10)
  expect tab.texts(css(".push")) == ["3 wide → 2 cells"]
  expect headline_of(tab) == "Add it, and you sail 2 cells."

  // The next wind stays hidden while the gust plays.
  click(tab, 4, 10)
  expect forecast(tab) == ["Now Breeze 3 wide → 2 cells, To the east", "Next Fog", "Then Fog"]
  wait_for_turn(tab)
  second_turn: List<Text> = [
    "Now Breeze 3 wide → 2 cells, To the north-east",
    "Next Fog",
    "Then Fog",
  ]
  expect forecast(tab) == second_turn

  open_room(tab)
  tab.click("Fog")
  tab.click("Close")
  tab.reload()
  expect title(tab) == "Mist · turn 2 of 18" and forecast(tab) == second_turn
  tab.click("Undo")
  expect title(tab) == "Mist · turn 1 of 18" and forecast(tab) == first_forecast_in_fog
}

test "fog has no place in the forecast after sunset" {
  set_time_limit(3m)
  journal = long_race(16)
  lagoon = OwnLagoon { ..journal.venue().charted(0), is_foggy: true }
  tab = open_game(race: Journal { ..journal, voyage: none, lagoon })
  turns: List<(Int, List<Text>)> = [(16, ["Next Fog", "Then Fog"]), (17, ["Next Fog"]), (18, [])]
  for (turn, later) in turns {
    expect title(tab) == "The Nursery · turn {turn} of 18" and forecast(tab)[1..] == later
    _ = play_any_trim(tab)
  }

  expect tab.is_visible("The race is over.") and forecast(tab) == []
}
