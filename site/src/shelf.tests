import test_tabs { BrowserTab, css, wait }
import ./helpers {
  click, desktop, draw_gate, expect_start_of_gate, in_dialog, open_game, open_new_room, open_room,
  open_third_turn, paint, save_as, title, verdict, wait_for_turn,
}
import ./rules/chart { cell_at }
import ./rules/helpers as rules_helpers { gate }

with test_tabs

const saved = "Saved. You'll find it in Voyages."

fn names(tab: BrowserTab) -> List<Text> { tab.texts(css("#shelf strong")) }

fn go_to_voyages(tab: BrowserTab) {
  tab.click("Close")
  tab.click("Voyages")
}

fn shelve(tab: BrowserTab, lagoon: OwnLagoon) {
  tab.store(:local, key_for(lagoon.name), pack(lagoon))
}

test "a saved lagoon is sailed from Voyages, and its race outlasts its deletion" {
  set_time_limit(5m)
  tab = open_new_room()
  draw_gate(tab)
  tab.click("Save")
  expect verdict(tab) == saved
  go_to_voyages(tab)
  expect names(tab) == ["Gate"] and tab.texts(css("#shelf .rival")) == ["Against keen Lilac"]
  tab.click(css("#shelf .chart"))
  expect_start_of_gate(tab)
  click(tab, 4, 10)
  wait_for_turn(tab)

  tab.click("Voyages")
  tab.click("Delete Gate")
  expect tab.is_visible("Delete “Gate”?")
  tab.click("Cancel")
  expect names(tab) == ["Gate"]
  tab.click("Delete Gate")
  tab.click(css("dialog.confirm button", text: "Delete"))
  expect names(tab) == []
  tab.reload()
  expect title(tab) == "Gate · turn 2 of 18" and tab.stored(:local, key_for("Gate")) is none
}

test "editing copies a lagoon to the draft, which Undo takes back, and sailing one asks first" {
  set_time_limit(3m)
  tab = open_third_turn()
  shelve(tab, gate())
  tab.click("Voyages")
  tab.click("Edit Gate")
  expect ["Name", "Rival", "Weather"].map(field => tab.value(field)) == ["Gate", "keen", "10"]
  paint(tab, :reef, [(10, 2)])
  expect verdict(tab) == "Each snail needs a way to the food."
  for _ in 0..2 { tab.click(in_dialog("Undo")) }
  expect tab.value("Name") == "The Nursery" and tab.stored(:local, key_for("Gate")) == pack(gate())

  go_to_voyages(tab)
  tab.click(css("#shelf .chart"))
  tab.click("Keep sailing")
  expect title(tab) == "The Nursery · turn 3 of 18"
}

test "two tabs fill the shelf between them, and then only a name that's there can be saved" {
  set_time_limit(5m)
  tabs = [open_new_room(), open_new_room()]
  twelve = List.filled_by(12, i => "L{i.zero_pad(2)}")
  for i, name in twelve { save_as(tabs[i % 2], name) }
  save_as(tabs[0], "Thirteenth")
  expect verdict(tabs[0]) == "The shelf is full." and tabs[0].value("Name") == "Thirteenth"
  go_to_voyages(tabs[1])
  expect names(tabs[1]) == twelve

  tabs[0].type("Rival", "Tyrian (cunning)")
  for answer in ["Cancel", "Replace"] {
    expect tabs[1].texts(css("#shelf .rival"))[0] == "Against dozy Mauve"
    save_as(tabs[0], "L00")
    expect tabs[0].is_visible("Replace “L00”?")
    tabs[0].click(answer)
    wait(1s)
  }

  go_to_voyages(tabs[0])
  for tab in tabs {
    expect names(tab) == twelve and tab.texts(css("#shelf .rival"))[0] == "Against cunning Tyrian"
  }
}

test "a place that another tab fills while the question is open doesn't make a thirteenth" {
  set_time_limit(3m)
  tab = open_new_room()
  for i in 0..12 { shelve(tab, OwnLagoon { ..gate(), name: "L{i}" }) }
  save_as(tab, "L0")
  tab.store(:local, key_for("L0"), none)
  shelve(tab, gate())
  tab.click("Replace")
  expect verdict(tab) == "The shelf is full." and tab.stored(:local, key_for("L0")) is none
}

test "a lagoon that's damaged, misplaced or has a fault is dropped alone, and takes no place" {
  set_time_limit(3m)
  tab = open_new_room()
  for i in 0..11 { shelve(tab, OwnLagoon { ..gate(), name: "L{i}" }) }
  tab.store(:local, key_for("Gate"), pack(gate())[..200])
  tab.store(:local, key_for("Other"), pack(gate()))
  shelve(tab, OwnLagoon {
    ..gate(),
    name: "Shut",
    survey: gate().survey.painted(cell_at(10, 2), :reef),
  })

  name = "<b>Zoë</b> & #1? 🐌"
  save_as(tab, name)
  expect verdict(tab) == saved
  tab.reload()
  tab.click("Voyages")
  expect names(tab) == [name] + List.filled_by(11, i => "L{i}").sorted()
}

test "with no room in the browser, the room says so, and loses neither the draft nor the shelf" {
  set_time_limit(3m)
  tab = open_game()
  shelve(tab, gate())
  tab.set_storage_full(true)
  open_room(tab)
  paint(tab, :reef, [(8, 4)])
  expect verdict(tab) == "This browser couldn't keep your draft."
  save_as(tab, "Home")
  expect verdict(tab) == "This browser couldn't store it."
  go_to_voyages(tab)
  expect names(tab) == ["Gate"]

  tab.set_storage_full(false)
  tab.click("Chart room")
  tab.click("Save")
  home = unpack(tab.stored(:local, key_for("Home")) else "") else panic("it's saved")
  expect verdict(tab) == saved and home.survey.at(cell_at(8, 4)) == :reef
}

test "names that differ in case are two lagoons, and the shelf is in order of character codes" {
  set_time_limit(3m)
  tab = open_game(desktop)
  open_room(tab)
  for name in ["home", "Lagoon 2", "Home", "Lagoon 10"] {
    save_as(tab, name)
    expect verdict(tab) == saved and tab.count(css("dialog.confirm")) == 0
  }

  tab.reload()
  tab.click("Voyages")
  expect tab.is_visible("4 of 12") and names(tab) == ["Home", "Lagoon 10", "Lagoon 2", "home"]
}
