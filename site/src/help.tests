import test_tabs { css, wait }
import ./helpers { open_game, wait_for_turn }

with test_tabs

test "the help opens and closes, and the page fits a phone" {
  set_time_limit(3m)
  tab = open_game()
  tab.resize(360, 700)
  tab.click("How to play")
  wait_for_turn(tab)
  expect tab.is_visible("Reefs pinch") and tab.is_visible("Chart your own lagoon")
  expect tab.has_text(css("dialog"), "Tick “Fog”")
  tab.press("escape")
  expect not tab.is_visible("Reefs pinch")
  expect not tab.overflows_horizontally(css("html, .dashboard li"))
}

test "the help lists the keys for the race, and those for the chart room" {
  set_time_limit(3m)
  tab = open_game()
  tab.click("How to play")

  // The dialog scrolls each to the same spot, where a quick second click would be dropped.
  for keys in ["Keys", "Keys in the chart room"] {
    tab.click(css("summary", text: keys))
    wait(1s)
  }

  arrows: List<Text> = ["Aim left", "Aim right", "Aim up", "Aim down"]
  expect tab.texts(css("details:first-of-type dt")) == arrows + ["Put a bubble back", "Undo"]
  expect tab.texts(css("details:last-of-type dt"))
    == arrows + [
      "Undo", "Water", "Reef", "Shore", "Food", "Loose bubble", "My snail", "My bubble",
      "Rival's snail", "Rival's bubble",
    ]
}
