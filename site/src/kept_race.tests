import test_tabs { BrowserTab, css }
import ./helpers { click, open_third_turn, tap, wait_for_turn }

with test_tabs

// The turn, and then how the player and the rival stand.
fn position(tab: BrowserTab) -> List<Text> { tab.texts(css("#turn, .standing span")) }

test "a reload keeps the race, with the rival's trim and the turns to undo" {
  set_time_limit(3m)
  tab = open_third_turn()
  tab.reload()
  expect position(tab)
    == ["The Nursery · turn 3 of 18", "12 to go · 5 bubbles", "13 to go · 5 bubbles"]
  expect tab.texts(css("#detail")) == [
    "Mauve tried 9 shapes and added a bubble. As you are, you'd sail 1 cell and collect 1 bubble.",
  ]

  second_turn: List<Text> = [
    "The Nursery · turn 2 of 18",
    "13 to go · 4 bubbles",
    "13 to go · 4 bubbles",
  ]
  tab.click("Undo")
  expect position(tab) == second_turn
  tab.reload()
  expect position(tab) == second_turn
}

test "a trim counts even if the page is reloaded during its gust" {
  set_time_limit(3m)
  tab = open_third_turn()
  click(tab, 3, 6)
  expect tab.texts(css("#headline")) == ["You sail 1 cell and collect 1 bubble."]
  tab.reload()
  wait_for_turn(tab)
  expect position(tab)
    == ["The Nursery · turn 4 of 18", "11 to go · 7 bubbles", "12 to go · 6 bubbles"]
}

test "a trim that's only lined up isn't kept" {
  set_time_limit(3m)
  tab = open_third_turn()
  third_turn = tab.screen()
  tap(tab, 3, 6)
  expect tab.is_visible("Add it")
  tab.reload()
  wait_for_turn(tab)
  expect tab.screen() == third_turn
}
