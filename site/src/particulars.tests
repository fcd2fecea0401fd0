import test_tabs { css }
import ./helpers {
  choose, click, draw_gate, expect_start_of_gate, in_dialog, kept_cells, kept_position, leave,
  make_trim, open_game, open_new_room, open_room, open_third_turn, paint, play, play_any_trim,
  title, verdict, wait_for_turn, winds_in, winning_turns,
}
import ./rules/sealed { unseal }
import ./rules/survey { Survey }

with test_tabs

test "the first draft is The Nursery, which is raced under the name that it's given" {
  set_time_limit(5m)
  tab = open_new_room()
  expect ["Name", "Rival", "Weather"].map(field => tab.value(field)) == ["The Nursery", "dozy", "8"]
  expect winds_in(tab, "First winds")
    == ["Breeze To the east", "Breeze To the north-east", "Light air To the east"]
  tab.type("Name", " Home ")
  tab.click("Sail it")
  expect title(tab) == "Home · turn 1 of 18"
  wait_for_turn(tab)
  play(tab, winning_turns)
  expect tab.is_visible("Dinner is yours!")
  expect tab.texts(css("section button")) == ["Race again", "Chart room"]
  tab.click("Chart room")
  expect tab.value("Name") == " Home "
}

test "Fog is off at first, leaves the room just its first wind, and lasts after a reload" {
  set_time_limit(3m)
  tab = open_new_room()
  winds: List<Text> = ["Breeze To the east", "Breeze To the north-east", "Light air To the east"]
  expect not tab.is_checked("Fog") and winds_in(tab, "First winds") == winds
  tab.click("Fog")
  expect winds_in(tab, "First winds") == winds[..1] and tab.count(css("dialog li")) == 1
  tab.reload()
  open_room(tab)
  expect tab.is_checked("Fog") and winds_in(tab, "First winds") == winds[..1]
  tab.click("Fog")
  expect not tab.is_checked("Fog") and winds_in(tab, "First winds") == winds
}

test "fog is no step for Undo, stays when a stroke is undone, and comes back when a copy is" {
  set_time_limit(3m)
  tab = open_new_room()
  paint(tab, :food, [(16, 6)])
  tab.click("Fog")
  tab.press("u")
  expect verdict(tab) == "It's ready to sail." and tab.is_checked("Fog")
  expect tab.is_disabled(in_dialog("Undo"))
  tab.click("Copy this race")
  expect not tab.is_checked("Fog")
  tab.click(in_dialog("Undo"))
  expect tab.is_checked("Fog")
}

test "two tabs share the draft's fog" {
  set_time_limit(3m)
  (first, second) = (open_new_room(), open_new_room())
  first.click("Fog")
  second.type("Name", "Mist")
  expect second.is_checked("Fog") and first.is_checked("Fog") and first.value("Name") == "Mist"
}

test "a blank name or too large a number is the first fault, and can't be sailed" {
  set_time_limit(3m)
  tab = open_new_room()
  (field, bad, good) = each(("Name", "   ", "A"), ("Weather", "1000000000", "999999999"))
  tab.type(field, bad)
  tab.reload()
  open_room(tab)
  expect verdict(tab) == "It needs a name and a weather number." and tab.value(field) == bad
  expect tab.texts(css(".orders button:enabled")) == []
  tab.type(field, good)
  expect tab.count(css(".orders button:disabled")) == 0
  paint(tab, :food, [(16, 6)])
  expect tab.texts(css(".orders button:enabled")) == []
}

test "undoing a stroke keeps what was typed since, and undoing a copy brings all of it back" {
  set_time_limit(3m)
  tab = open_new_room()
  draw_gate(tab)
  tab.click("Copy this race")
  expect tab.value("Name") == "The Nursery"
  for _ in 0..2 { tab.click(in_dialog("Undo")) }
  expect ["Name", "Rival", "Weather"].map(field => tab.value(field)) == ["Gate", "keen", "10"]
  expect verdict(tab) == "Each snail needs a way to the food."
}

test "Gate is raced, undone, restarted and reloaded like any other, whatever is drawn meanwhile" {
  set_time_limit(5m)
  tab = open_new_room()
  draw_gate(tab)
  tab.click("Sail it")
  expect_start_of_gate(tab)
  click(tab, 4, 10)
  wait_for_turn(tab)
  second_turn = tab.screen()

  open_room(tab)
  paint(tab, :reef, [(10, 2)])
  tab.type("Name", "Wall")
  tab.reload()
  expect title(tab) == "Gate · turn 2 of 18" and tab.screen() == second_turn
  if each(true, false) {
    tab.click("Undo")
  } else {
    tab.click("Restart")
    leave(tab)
  }

  expect_start_of_gate(tab)
}

test "Sail it asks before it ends a race" {
  set_time_limit(3m)
  tab = open_third_turn()
  third_turn = tab.screen()
  open_room(tab)
  tab.click("Sail it")
  tab.click("Keep sailing")
  expect tab.screen() == third_turn
}

test "a rival that's still thinking doesn't answer for another in the same position" {
  set_time_limit(3m)
  tab = open_new_room()
  tab.type("Rival", "Lilac (keen)")
  tab.click("Sail it")
  wait_for_turn(tab)
  lilacs_answer = tab.texts(css("#detail"))

  // No time passes, so Mauve is still in its pause.
  tab.reload()
  tab.click("Voyages")
  tab.click(css("button", showing: "The Nursery"))
  tab.click("Voyages")
  tab.click("Chart room")
  expect tab.texts(css("#headline")) == ["Mauve is reading the forecast…"]
  tab.click("Sail it")
  wait_for_turn(tab)
  expect tab.texts(css("#detail")) == lilacs_answer
}

test "a copy of open water is its start, where the same trims give the same position" {
  set_time_limit(5m)
  tab = open_game()
  choose(tab, :open_water)
  trims = [play_any_trim(tab), play_any_trim(tab)]
  (third_turn, position) = (tab.screen(), kept_position(tab))
  open_room(tab)
  tab.click("Copy this race")
  tab.click("Close")
  expect title(tab) == "Open Water · turn 3 of 18" and tab.screen() == third_turn

  open_room(tab)
  tab.click("Sail it")
  leave(tab)
  expect title(tab) == "Open Water · turn 1 of 18"
  for trim in trims {
    make_trim(tab, trim)
    wait_for_turn(tab)
  }

  expect tab.screen() == third_turn and kept_position(tab) == position
}

test "a copy of the open water that had 26 loose bubbles is ready to sail" {
  set_time_limit(3m)
  kept = `{"journal":{"voyage":"open_water","luck":33161,"turns":[]},"checksum":2557842452}`
  tab = open_game(stored: [("race", kept)])
  expect title(tab) == "Open Water · turn 1 of 18"
  open_room(tab)
  tab.click("Copy this race")
  expect verdict(tab) == "It's ready to sail." and tab.value("Weather") == "33161"
  start = unseal(kept)?.race() else panic("the race can go on")
  expect kept_cells(tab) == Survey.of(start.sea)
}
