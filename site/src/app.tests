// Whole races, played in the page to each kind of end.
import random
import test_tabs { css }
import ./helpers {
  click, desktop, forecast, headline_of, make_trim, open_game, play, point, title, wait_for_turn,
  winning_turns,
}
import ./rules/chart { column_of }
import ./rules/sea { Side }
import ./rules/trim { allowed_trims }
import ./rules/voyage { Voyage }
import ./rules/weather
import ./words

with test_tabs

test "the first turn goes as README.md shows it" {
  set_time_limit(3m)
  tab = open_game(desktop)
  expect title(tab) == "The Nursery · turn 1 of 18"
  expect tab.texts(css(".player")) == ["You 15 to go · 3 bubbles"]
  expect tab.texts(css("#detail"))[0].ends_with("Mauve tried 6 shapes and moved a bubble.")
  expect forecast(tab)[0] == "Now Breeze 2 wide → 1 cell, To the east"

  // The snail is at (3, 9), and odd rows lie half a cell further east.
  point(tab, 4, 10)
  expect tab.texts(css(".push"))[0] == "3 wide → 2 cells"
  expect headline_of(tab) == "Add it, and you sail 2 cells."
  play(tab, [[(4, 10)]])
  expect title(tab) == "The Nursery · turn 2 of 18"
  expect tab.texts(css(".player")) == ["You 13 to go · 4 bubbles"]
}

test "a win is announced and logged, and leads on to the next voyage" {
  set_time_limit(5m)
  tab = open_game()
  tab.store(:local, "logbook", `{"fewest_turns":{"nursery":9}}`)
  play(tab, winning_turns[..6])

  // The rock is about to take half of the raft, and the next wind's figure allows for that.
  expect tab.texts(css(".push"))[..2] == ["8 wide → 6 cells", "3 wide → 3 cells"]
  play(tab, winning_turns[6..])
  expect tab.is_visible("Dinner is yours!")
  expect tab.is_visible("You reached the food in 7 turns, with Mauve 10 cells away.")
  tab.click("Next voyage")
  expect title(tab) == "The Teeth · turn 1 of 18"
  tab.reload()
  expect title(tab) == "The Teeth · turn 1 of 18"
  tab.click("Voyages")
  expect tab.texts(css(".record")) == ["Won in 7 turns"]
}

// The cells to click in each turn, for both snails to reach the food in the same step.
const tying_turns: List<List<(Int, Int)>> = [
  [(4, 10)],
  [(5, 8), (5, 8)],
  [(7, 8), (7, 5)],
  [(8, 5)],
  [(10, 8), (11, 6)],
  [(9, 10)],
  [(12, 10)],
  [(15, 7), (15, 9)],
  [(16, 8), (17, 7)],
  [(17, 9), (15, 11)],
  [(17, 8), (17, 8)],
]

test "a tie is announced, and isn't logged as a win" {
  set_time_limit(5m)
  tab = open_game()
  play(tab, tying_turns)
  expect tab.is_visible("A table for two")
  expect tab.is_visible("You and Mauve reached the food together, in 11 turns.")
  tab.click("Voyages")
  expect tab.count(css(".record")) == 0
}

test "up to sunset, the page shows the winds that are dealt, and the race that the rules play" {
  set_time_limit(5m)
  tab = open_game()
  winds = weather.winds(Voyage.nursery.weather_number(0), 18)

  // These random trims happen to keep both snails from the food.
  var rng = random.new(60)
  var race = Voyage.nursery.race(0)
  for turn in 0..18 {
    expect race.trim_rival(race.plan(:dozy).trim)
    coming = winds[turn..min(turn + 3, 18)]
    expect race.forecast() == coming
    expect tab.texts(css("li strong")) == coming.map(wind => "{wind.force.label}")
    for i, wind in coming {
      expect tab.name_of(css("li:nth-child({i + 1}) .vane")) == "To the {wind.heading.label}"
    }

    expect title(tab) == "The Nursery · turn {turn + 1} of 18"
    expect tab.texts(css(".standing span")) == Side.all.map(
      side => "{race.sea.distance_to_food(side)} to go · {words.bubbles(race.sea.raft(side).size())}"
    )
    trim = rng.choice(allowed_trims(race.sea, :player)) else panic("the player has room")
    make_trim(tab, trim)
    wait_for_turn(tab)
    expect race.sail(trim) is not none
  }

  expect tab.is_visible("The sun set with you 3 cells from the food, and Mauve 1 cell.")
  expect tab.is_visible("Mauve dines tonight") and tab.count(css("li")) == 0
  expect title(tab) == "The Nursery · turn 18 of 18"
}

test "a snail that pops whenever it can loses, and can undo its last turn" {
  set_time_limit(5m)
  tab = open_game()
  var race = Voyage.nursery.race(0)
  while not race.is_over() {
    expect race.trim_rival(race.plan(:dozy).trim)
    trim = allowed_trims(race.sea, :player).last() else panic("the player has room")
    cell = trim.taken() else trim.placed() else panic("a trim has a cell")
    for _ in 0..2 { click(tab, column_of(cell), cell.r) }
    wait_for_turn(tab)
    expect race.sail(trim) is not none
  }

  expect tab.is_visible("Mauve dines tonight")
  tab.click("Undo")
  expect not tab.is_visible("Mauve dines tonight")
  tab.click("Voyages")
  expect tab.count(css(".record")) == 0
}
