// What earlier versions left in a browser still opens.
import test_tabs { css }
import ./helpers {
  choose, leave, open_game, open_room, position, save_as, title, wait_for_turn, winds_in,
}

with test_tabs

// The files in before_fog/ are what the last version without fog left in a browser. It had won The
// Nursery, saved and won Home, which is The Nursery with a reef at (20, 2), and was in Home's
// turn 2.
const draft: Str = embed "before_fog/draft.json"
const race: Str = embed "before_fog/race.json"
const wins: Str = embed "before_fog/logbook.json"

// The shelf and the link had the same text.
const home: Str = embed "before_fog/home.txt"

const before_fog: List<(Text, Text)> = [
  ("draft", draft),
  ("race", race),
  ("logbook", wins),
  ("shelf/Home", home),
]

test "a race, a draft, a saved lagoon and wins from before fog are still there" {
  set_time_limit(3m)
  tab = open_game(stored: before_fog)
  expect title(tab) == "Home · turn 2 of 18"
  expect winds_in(tab, "Forecast")
    == ["Breeze To the north-east", "Light air To the east", "Light air To the south-east"]

  open_room(tab)
  expect tab.value("Name") == "Home" and not tab.is_checked("Fog")
  tab.click("Copy link")
  expect tab.value("Link").ends_with("#{home}")
  tab.click("Close")
  tab.click("Voyages")
  expect tab.texts(css("#shelf .rival")) == ["Against dozy Mauve"]
  expect tab.texts(css(".chart:has(.record) :is(strong, .record)"))
    == ["The Nursery", "Won in 7 turns", "Home", "Won in 7 turns"]
}

test "a win on The Nursery from before fog doesn't show on a copy that's in fog" {
  set_time_limit(3m)
  tab = open_game(stored: before_fog)
  choose(tab, :nursery)
  leave(tab)
  open_room(tab)
  tab.click("Copy this race")
  save_as(tab, "Clear")
  tab.click("Fog")
  save_as(tab, "Mist")
  tab.click("Close")
  tab.click("Voyages")
  expect tab.texts(css("#shelf :is(strong, .record)"))
    == ["Clear", "Won in 7 turns", "Home", "Won in 7 turns", "Mist"]
}

test "a link from before fog still opens, with three winds in view" {
  set_time_limit(3m)
  tab = open_game()
  tab.visit("/#{home}")
  wait_for_turn(tab)
  expect title(tab) == "Home · turn 1 of 18"
  expect winds_in(tab, "Forecast")
    == ["Breeze To the east", "Breeze To the north-east", "Light air To the east"]
}

// This text was taken from a browser in which the last version without a chart room had played two
// turns.
const third_turn_before_chart_room = `{"journal":{"voyage":"nursery","luck":330359800,"turns":[`
  + `{"rivals_plan":{"trim":{"move":[{"q":1,"r":3},{"q":0,"r":5}]},"shapes_tried":6},`
  + `"players_trim":{"add":{"q":-2,"r":10}}},`
  + `{"rivals_plan":{"trim":{"add":{"q":4,"r":3}},"shapes_tried":6},`
  + `"players_trim":{"add":{"q":-1,"r":9}}}],`
  + `"rivals_plan":{"trim":{"add":{"q":4,"r":4}},"shapes_tried":9}},"checksum":952347893}`

test "a race and a win that were kept before there was a chart room are still there" {
  set_time_limit(3m)
  tab = open_game(stored: [
    ("race", third_turn_before_chart_room),
    ("logbook", `{"fewest_turns":{"teeth":9}}`),
  ])
  expect position(tab)
    == ["The Nursery · turn 3 of 18", "12 to go · 5 bubbles", "13 to go · 5 bubbles"]
  tab.click("Undo")
  tab.reload()
  expect title(tab) == "The Nursery · turn 2 of 18"
  tab.click("Voyages")
  expect tab.has_text(css("button", showing: "The Teeth"), "Won in 9 turns")
}
