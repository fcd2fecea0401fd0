import test_tabs { BrowserTab, css }
import ./helpers {
  click, click_each, desktop, headline_of, make_trim, open_game, open_new_room, open_room, paint,
  play, sail_from, save_as, title, wait_for_turn, winning_turns,
}
import ./rules/trim { Trim }

with test_tabs

test "a first win is logged, and a slower one leaves the record as it was" {
  set_time_limit(5m)
  tab = open_game()
  has_record = each(false, true)
  if has_record {
    tab.store(:local, "logbook", `{"fewest_turns":{"nursery":5}}`)
  }

  play(tab, winning_turns)
  expect tab.is_visible("Dinner is yours!")
  tab.click("Voyages")
  expect tab.texts(css(".record")) == [if has_record { "Won in 5 turns" } else { "Won in 7 turns" }]
}

// Plays the first voyage, and stops as the gust that wins it begins.
fn open_winning_gust() -> BrowserTab {
  tab = open_game()
  play(tab, winning_turns[..6])
  click_each(tab, winning_turns[6])
  expect headline_of(tab) == "You sail 6 cells, lose 4 bubbles and reach the food."
  tab
}

test "a win is kept if the page is reloaded during its last gust" {
  set_time_limit(5m)
  tab = open_winning_gust()
  tab.reload()
  expect title(tab) == "The Teeth · turn 1 of 18"
}

type Leaving = close | another_voyage | restart | undo

test "once the winning trim is made, the win is kept however the player leaves the gust" {
  set_time_limit(5m)
  tab = open_winning_gust()
  match each(Leaving.all) {
    :close => tab.close()
    :another_voyage => {
      tab.click("Voyages")
      tab.click(css("button", showing: "The Narrows"))
    }
    :restart => tab.click("Restart")
    :undo => tab.click("Undo")
  }

  later = open_game()
  later.click("Voyages")
  expect later.texts(css(".record")) == ["Won in 7 turns"]
  expect later.has_text(css("button", showing: "The Nursery"), "Won in 7 turns")
}

// Goes from the chart room to Voyages and back, for the name and the record of each that has one.
fn records(tab: BrowserTab) -> List<Text> {
  tab.click("Close")
  tab.click("Voyages")
  shown = tab.texts(css(".chart:has(.record) :is(strong, .record)"))
  tab.click("Chart room")
  shown
}

test "a win belongs to the cells, weather and rival, under any name, and not to The Nursery" {
  set_time_limit(5m)
  tab = open_new_room()
  tab.type("Name", " Home ")
  tab.click("Sail it")
  wait_for_turn(tab)
  play(tab, winning_turns)
  tab.click("Chart room")
  tab.click("Save")
  expect records(tab) == ["Home", "Won in 7 turns"]

  tab.type("Rival", "Lilac (keen)")
  tab.click("Save")
  tab.click("Replace")
  expect records(tab) == []
  tab.type("Rival", "Mauve (dozy)")
  save_as(tab, "Away")
  tab.type("Weather", "9")
  save_as(tab, "Windier")
  tab.type("Weather", "8")
  paint(tab, :reef, [(0, 0)])
  save_as(tab, "Rockier")
  expect records(tab) == ["Away", "Won in 7 turns"]

  tab.reload()
  expect title(tab) == "The Nursery · turn 1 of 18"
  tab.click("Voyages")
  expect tab.texts(css("#shelf strong")) == ["Away", "Home", "Rockier", "Windier"]
}

test "a win in fog belongs to the lagoon in fog, which the shelf tells from the clear one" {
  set_time_limit(3m)
  tab = open_new_room()
  paint(tab, :players_snail, [(16, 6)])
  paint(tab, :water, [(2, 9), (3, 8)])
  tab.click("Fog")
  save_as(tab, "Dash")
  tab.click("Sail it")
  wait_for_turn(tab)
  click(tab, 16, 5)
  wait_for_turn(tab)
  expect tab.is_visible("Dinner is yours!")

  tab.click("Chart room")
  tab.click("Fog")
  save_as(tab, "Clear")
  expect records(tab) == ["Dash", "Won in 1 turn"]
  tab.click("Close")
  tab.click("Voyages")
  expect tab.texts(css("#shelf :is(strong, .rival)"))
    == ["Clear", "Against dozy Mauve", "Dash", "Against dozy Mauve, in fog"]
  tab.click("Edit Dash")
  expect tab.is_checked("Fog")
}

test "an unchanged copy of a voyage has the win that an older version logged for it" {
  set_time_limit(3m)
  tab = open_new_room()
  tab.store(:local, "logbook", `{"fewest_turns":{"nursery":9,"open_water":6}}`)
  save_as(tab, "Home")
  expect records(tab)
    == ["The Nursery", "Won in 9 turns", "Open Water", "Won in 6 turns", "Home", "Won in 9 turns"]
}

// Plays open water with the keenest trims against the doziest, up to the player's winning one.
fn about_to_win() -> (Journal, Trim) {
  var journal = Journal(:voyage(:open_water), 1)
  loop {
    var race = journal.race() else panic("its trims were planned")
    journal = journal.with_rivals_plan(race.plan(:dozy))
    race = journal.race() else panic("its trims were planned")
    trim = race.plan(:canny).trim else panic("the player has room")
    expect race.sail(trim) is not none
    if race.is_over() { return (journal, trim) }
    journal = journal.with_players_trim(trim)
  }
}

test "a win in open water goes with a copy that's saved afterward" {
  set_time_limit(5m)
  (journal, trim) = about_to_win()
  tab = open_game(race: journal)
  make_trim(tab, trim)
  wait_for_turn(tab)
  open_room(tab)
  tab.click("Copy this race")
  save_as(tab, "Lucky")
  record = "Won in {journal.turns.size + 1} turns"
  expect records(tab) == ["Open Water", record, "Lucky", record]
}

test "a win that the browser has no room for is still announced, with a notice that it isn't saved" {
  set_time_limit(3m)
  tab = open_game(desktop)
  sail_from(tab, 16, 6)
  tab.set_storage_full(true)
  play(tab, [[(16, 5)]])
  notice = "Your changes couldn't be saved on this device."
  expect tab.is_visible("Dinner is yours!") and tab.is_visible(notice)
  tab.click("Dismiss")
  expect not tab.is_visible(notice)
}
