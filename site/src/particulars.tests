import test_tabs { css }
import ./helpers { draw_gate, in_dialog, open_new_room, open_room, paint, verdict, winds_in }

with test_tabs

test "Fog is off at first, leaves the room just its first wind, and lasts after a reload" {
  set_time_limit(3m)
  tab = open_new_room()
  winds: List<Text> = ["Breeze To the east", "Breeze To the north-east", "Light air To the east"]
  expect not tab.is_checked("Fog") and winds_in(tab, "First winds") == winds
  tab.click("Fog")
  expect winds_in(tab, "First winds") == winds[..1] and tab.count(css("dialog li")) == 1
  tab.reload()
  open_room(tab)
  expect tab.is_checked("Fog") and winds_in(tab, "First winds") == winds[..1]
  tab.click("Fog")
  expect not tab.is_checked("Fog") and winds_in(tab, "First winds") == winds
}

test "fog is no step for Undo, stays when a stroke is undone, and comes back when a copy is" {
  set_time_limit(3m)
  tab = open_new_room()
  paint(tab, :food, [(16, 6)])
  tab.click("Fog")
  tab.press("u")
  expect verdict(tab) == "It's ready to sail." and tab.is_checked("Fog")
  expect tab.is_disabled(in_dialog("Undo"))
  tab.click("Copy this race")
  expect not tab.is_checked("Fog")
  tab.click(in_dialog("Undo"))
  expect tab.is_checked("Fog")
}

test "two tabs share the draft's fog" {
  set_time_limit(3m)
  (first, second) = (open_new_room(), open_new_room())
  first.click("Fog")
  second.type("Name", "Mist")
  expect second.is_checked("Fog") and first.is_checked("Fog") and first.value("Name") == "Mist"
}

test "a blank name or too large a number is the first fault, and can't be sailed" {
  set_time_limit(3m)
  tab = open_new_room()
  (field, bad, good) = each(("Name", "   ", "A"), ("Weather", "1000000000", "999999999"))
  tab.type(field, bad)
  tab.reload()
  open_room(tab)
  expect verdict(tab) == "It needs a name and a weather number." and tab.value(field) == bad
  expect tab.texts(css(".orders button:enabled")) == []
  tab.type(field, good)
  expect tab.count(css(".orders button:disabled")) == 0
  paint(tab, :food, [(16, 6)])
  expect tab.texts(css(".orders button:enabled")) == []
}

test "undoing a stroke keeps what was typed since, and undoing a copy brings all of it back" {
  set_time_limit(3m)
  tab = open_new_room()
  draw_gate(tab)
  tab.click("Copy this race")
  expect tab.value("Name") == "The Nursery"
  for _ in 0..2 { tab.click(in_dialog("Undo")) }
  expect ["Name", "Rival", "Weather"].map(field => tab.value(field)) == ["Gate", "keen", "10"]
  expect verdict(tab) == "Each snail needs a way to the food."
}
