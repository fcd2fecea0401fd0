// The page asks the right rival for its trims, and gives it the right forecast.
import test_tabs { css }
import ./helpers { choose, headline_of, open_game, open_new_room, open_room, wait_for_turn }
import ./rules/own_lagoon { OwnLagoon }
import ./rules/venue { Venue }
import ./rules/voyage { Voyage }
import ./words

with test_tabs

test "each charted voyage's rival plans with its own skill" {
  set_time_limit(5m)
  tab = open_game()
  for voyage in Voyage.all.filter(it => it != :open_water) {
    choose(tab, voyage)
    news = words.rivals_trim(voyage.race(0).plan(voyage.rival), voyage.rival.snail)
    expect tab.texts(css("#detail"))[0].ends_with(news)
  }
}

test "the page's rival plans by the forecast that the page shows, with or without fog" {
  set_time_limit(3m)
  tab = open_new_room()
  tab.type("Rival", "Tyrian (cunning)")
  var news = List<Text>()
  for is_foggy in [true, false] {
    tab.click("Fog")
    tab.click("Sail it")
    wait_for_turn(tab)
    race = OwnLagoon { ..Venue.voyage(:nursery).charted(0), is_foggy }.race()
      else panic("it has no fault")
    news.push(words.rivals_trim(race.plan(:cunning), "Tyrian"))
    expect tab.texts(css("#detail"))[0].ends_with(news[news.size - 1])
    open_room(tab)
  }

  expect news[0] != news[1]
}

test "a rival that's still thinking doesn't answer for another in the same position" {
  set_time_limit(3m)
  tab = open_new_room()
  tab.type("Rival", "Lilac (keen)")
  tab.click("Sail it")
  wait_for_turn(tab)
  lilacs_answer = tab.texts(css("#detail"))

  // No time passes, so Mauve is still in its pause.
  tab.reload()
  tab.click("Voyages")
  tab.click(css("button", showing: "The Nursery"))
  tab.click("Voyages")
  tab.click("Chart room")
  expect headline_of(tab) == "Mauve is reading the forecast…"
  tab.click("Sail it")
  wait_for_turn(tab)
  expect tab.texts(css("#detail")) == lilacs_answer
}
