// A lagoon that's drawn in the chart room is raced like any other.
import test_tabs { css }
import ./helpers {
  click, draw_gate, expect_start_of_gate, leave, open_new_room, open_room, paint, play, title,
  wait_for_turn, winds_in, winning_turns,
}

with test_tabs

test "the first draft is The Nursery, which is raced under the name that it's given" {
  set_time_limit(5m)
  tab = open_new_room()
  expect ["Name", "Rival", "Weather"].map(field => tab.value(field)) == ["The Nursery", "dozy", "8"]
  expect winds_in(tab, "First winds")
    == ["Breeze To the east", "Breeze To the north-east", "Light air To the east"]
  tab.type("Name", " Home ")
  tab.click("Sail it")
  expect title(tab) == "Home · turn 1 of 18"
  wait_for_turn(tab)
  play(tab, winning_turns)
  expect tab.is_visible("Dinner is yours!")
  expect tab.texts(css("section button")) == ["Race again", "Chart room"]
  tab.click("Chart room")
  expect tab.value("Name") == " Home "
}

test "a drawn lagoon is raced, undone, restarted and reloaded, whatever is drawn meanwhile" {
  set_time_limit(5m)
  tab = open_new_room()
  draw_gate(tab)
  tab.click("Sail it")
  expect_start_of_gate(tab)
  click(tab, 4, 10)
  wait_for_turn(tab)
  second_turn = tab.screen()

  open_room(tab)
  paint(tab, :reef, [(10, 2)])
  tab.type("Name", "Wall")
  tab.reload()
  expect title(tab) == "Gate · turn 2 of 18" and tab.screen() == second_turn
  if each(true, false) {
    tab.click("Undo")
  } else {
    tab.click("Restart")
    leave(tab)
  }

  expect_start_of_gate(tab)
}
