// What the room's Undo takes back, and how the browser keeps the draft.
import test_tabs { wait }
import ./helpers {
  draw_gate, in_dialog, kept_cells, open_new_room, open_room, open_third_turn, paint, verdict,
}
import ./rules/helpers as rules_helpers { nursery_with, plain_nursery }

with test_tabs

test "one Undo takes a whole wall away, and the race is as it was" {
  set_time_limit(3m)
  tab = open_third_turn()
  (third_turn, kept) = (tab.screen(), tab.stored(:local, "race"))
  open_room(tab)
  wall = List.filled_by(11, row => (10, row + 1))
  paint(tab, :reef, wall)
  expect kept_cells(tab) == nursery_with(:reef, wall)
  expect verdict(tab) == "Each snail needs a way to the food."
  tab.click(in_dialog("Undo"))
  expect kept_cells(tab) == plain_nursery() and tab.is_disabled(in_dialog("Undo"))
  tab.click("Close")
  expect tab.screen() == third_turn and tab.stored(:local, "race") == kept
}

test "undoing a stroke keeps what was typed since, and undoing a copy brings all of it back" {
  set_time_limit(3m)
  tab = open_new_room()
  draw_gate(tab)
  tab.click("Copy this race")
  expect tab.value("Name") == "The Nursery"
  for _ in 0..2 { tab.click(in_dialog("Undo")) }
  expect ["Name", "Rival", "Weather"].map(field => tab.value(field)) == ["Gate", "keen", "10"]
  expect verdict(tab) == "Each snail needs a way to the food."
}

test "fog is no step for Undo, stays when a stroke is undone, and comes back when a copy is" {
  set_time_limit(3m)
  tab = open_new_room()
  paint(tab, :food, [(16, 6)])
  tab.click("Fog")
  tab.press("u")
  expect verdict(tab) == "It's ready to sail." and tab.is_checked("Fog")
  expect tab.is_disabled(in_dialog("Undo"))
  tab.click("Copy this race")
  expect not tab.is_checked("Fog")
  tab.click(in_dialog("Undo"))
  expect tab.is_checked("Fog")
}

test "tabs share the draft, and Undo in one can't erase what the other drew" {
  set_time_limit(3m)
  (first, second) = (open_new_room(), open_new_room())
  paint(first, :reef, [(8, 4)])
  paint(second, :reef, [(9, 4)])
  wait(1s)
  expect kept_cells(first) == nursery_with(:reef, [(8, 4), (9, 4)])
  expect first.is_disabled(in_dialog("Undo")) and second.is_enabled(in_dialog("Undo"))
}

test "two tabs share the draft's fog" {
  set_time_limit(3m)
  (first, second) = (open_new_room(), open_new_room())
  first.click("Fog")
  second.type("Name", "Mist")
  expect second.is_checked("Fog") and first.is_checked("Fog") and first.value("Name") == "Mist"
}

test "a kept draft that's damaged gives way to The Nursery" {
  set_time_limit(3m)
  tab = open_new_room()
  paint(tab, :food, [(8, 4)])
  text = tab.stored(:local, "draft") else panic("the draft is kept")
  tab.store(
    :local,
    "draft",
    each("[", text.replace("rivals_snail", "water"), text.replace(`"shore",`, "")),
  )
  tab.reload()
  open_room(tab)
  expect verdict(tab) == "It's ready to sail."
}
