// The second half of a double press on a button is never for what then appears under it.
import random
import test_tabs { BrowserTab, css, wait }
import ./helpers {
  Device, click, desktop, easel, finish_long_race, in_dialog, is_asking, kept_cells, long_race,
  middle_of, open_game, open_room, open_third_turn, paint, pixel, point, point_in_window, press_at,
  sail_from, sideways_phone, title, upright_phone, verdict, wait_for_turn,
}
import ./rules/helpers as rules_helpers { nursery_with, plain_nursery }

with test_tabs

// Returns the spot, which is the button's middle.
fn double_press(tab: BrowserTab, device: Device, button: Str) -> (F64, F64) {
  wait(1s)
  spot = middle_of(tab.bounding_box(button))
  press_at(tab, device, spot)
  wait(150ms)
  press_at(tab, device, spot)
  wait(1s)
  spot
}

test "a double press on Replace or Cancel doesn't paint, and a later press does" {
  set_time_limit(3m)
  (device, button) = each((desktop, "Replace"), (desktop, "Cancel"), (upright_phone, "Cancel"))
  tab = open_game(device)
  open_room(tab)
  for _ in 0..2 { tab.click("Save") }
  _ = double_press(tab, device, button)
  expect kept_cells(tab) == plain_nursery() and tab.is_disabled(in_dialog("Undo"))
  expect verdict(tab) == "Saved. You'll find it in Voyages."

  box = tab.bounding_box(easel())
  (x, y) = pixel(box, 19, 8)
  press_at(tab, device, (box.x + x, box.y + y))
  expect kept_cells(tab) == nursery_with(:reef, [(19, 8)])
}

test "a double tap on the result card's Chart room opens the room and doesn't paint" {
  set_time_limit(3m)
  tab = open_game(sideways_phone)
  sail_from(tab, 16, 6)
  draft = kept_cells(tab)
  click(tab, 16, 5)
  wait_for_turn(tab)
  _ = double_press(tab, sideways_phone, "Chart room")
  expect tab.texts(css("dialog h2")) == ["Chart room"] and kept_cells(tab) == draft
}

test "a double click on Keep sailing doesn't play the ring under it, and a later click does" {
  set_time_limit(3m)
  tab = open_game(desktop)
  sail_from(tab, 11, 7)
  click(tab, 11, 8)
  wait_for_turn(tab)
  tab.click("Restart")
  spot = double_press(tab, desktop, "Keep sailing")
  if each(false, true) { tab.reload() }
  wait_for_turn(tab)
  expect title(tab) == "The Nursery · turn 2 of 18"

  press_at(tab, desktop, spot)
  wait_for_turn(tab)
  expect title(tab) == "The Nursery · turn 3 of 18"
}

// All that a press could change.
fn state_of(tab: BrowserTab) -> (Text, List<Text>, Text?, Text?) {
  (tab.screen(), tab.texts(css(":focus")), tab.stored(:local, "race"), tab.stored(:local, "draft"))
}

// Presses each button in turn, anywhere on it, and again within 350 ms, a little to one side.
fn expect_second_presses_do_nothing(tab: BrowserTab, device: Device, buttons: [Text]) {
  var rng = random.new(device.width)
  for button in buttons {
    wait(1s)
    tab.hover(button)
    box = tab.bounding_box(button)
    x = box.x + box.width * F64(rng.between(15, 85)) / 100.0
    y = box.y + box.height * F64(rng.between(15, 85)) / 100.0
    press_at(tab, device, (x, y))
    wait(Duration.from_ms(rng.between(0, 7) * 50))

    again = (x + F64(rng.between(-6, 6)), y + F64(rng.between(-6, 6)))
    if not device.has_touch_screen { point_in_window(tab, again) }
    before = state_of(tab)
    press_at(tab, device, again)
    expect state_of(tab) == before
  }
}

test "a second press does nothing, whichever button opened or closed a dialog or the room" {
  set_time_limit(10m)
  device = each(desktop, upright_phone, sideways_phone)
  tab = open_game(device)
  sail_from(tab, 11, 7)
  click(tab, 11, 8)
  open_room(tab)
  tab.click("Save")
  teeth = css("button", showing: "The Teeth")
  expect_second_presses_do_nothing(tab, device, [
    "Save", "Cancel", "Save", "Replace", "Sail it", "Keep sailing", "Restart", "Keep sailing",
    "How to play", "Close", "Voyages", "Close", "Voyages", "Chart room", "Close", "Voyages",
    "Edit The Nursery", "Close", "Voyages", "Delete The Nursery", "Cancel", "Delete The Nursery",
    "Delete", teeth, "Leave",
  ])
  expect title(tab) == "The Teeth · turn 1 of 18"
}

test "a second press does nothing, whichever of the result card's buttons was pressed" {
  set_time_limit(10m)
  device = each(desktop, upright_phone, sideways_phone)
  tab = open_game(device)
  sail_from(tab, 16, 6)
  click(tab, 16, 5)
  wait_for_turn(tab)
  expect_second_presses_do_nothing(tab, device, ["Chart room", "Close", "Race again"])
  expect title(tab) == "The Nursery · turn 1 of 18"
}

test "a press elsewhere, one after half a second, and a key all count after a dialog closes" {
  set_time_limit(3m)
  device = each(desktop, upright_phone)
  tab = open_game(device)
  open_room(tab)
  tab.click("Save")
  for (aside, pause) in [(30.0, 100ms), (0.0, 550ms)] {
    tab.click("Save")
    wait(1s)
    (x, y) = middle_of(tab.bounding_box("Cancel"))
    press_at(tab, device, (x, y))
    wait(pause)
    press_at(tab, device, (x + aside, y))
    expect kept_cells(tab) != plain_nursery()
    tab.click(in_dialog("Undo"))
  }

  tab.click("Save")
  _ = double_press(tab, device, "Cancel")
  tab.press_in("Close", "enter")
  expect tab.count(css("dialog")) == 0
}

test "every quick press on Undo counts, though the first takes the result card away" {
  set_time_limit(3m)
  device = each(desktop, upright_phone, sideways_phone)
  tab = open_game(device, race: long_race(18))
  finish_long_race(tab)
  expect tab.is_visible("Race again")
  _ = double_press(tab, device, "Undo")
  expect title(tab) == "The Nursery · turn 17 of 18"
}

test "every quick press on the chart room's Undo counts" {
  set_time_limit(3m)
  device = each(desktop, upright_phone, sideways_phone)
  tab = open_game(device)
  open_room(tab)
  for column in [8, 9, 10] { paint(tab, :food, [(column, 4)]) }
  tab.click("Copy this race")
  _ = double_press(tab, device, in_dialog("Undo"))
  expect kept_cells(tab) == nursery_with(:food, [(8, 4), (9, 4)])

  // The browser counts these two as a double click.
  tab.double_click(in_dialog("Undo"))
  expect kept_cells(tab) == plain_nursery()
}

test "a double click that opens the room doesn't paint on the draft that appears under it" {
  set_time_limit(3m)
  tab = open_game()
  tab.resize(1280, 800)
  tab.click("Voyages")
  wait(1s)
  button = tab.bounding_box("Chart room")
  tab.point_at("Chart room", 10.0, button.height - 3.0)
  tab.double_click("Chart room")
  expect tab.bounding_box(easel()).overlaps(button) and kept_cells(tab) == plain_nursery()

  // One that begins on the draft does.
  point(tab, 8, 4, canvas: easel())
  tab.double_click(easel())
  expect kept_cells(tab) == nursery_with(:reef, [(8, 4)])
}

test "a double click on a voyage doesn't answer the question that appears under it" {
  set_time_limit(3m)
  tab = open_third_turn()
  tab.click("Restart")
  wait_for_turn(tab)
  button = tab.bounding_box("Leave")
  tab.press("escape")

  tab.click("Voyages")
  wait_for_turn(tab)
  charts = tab.bounding_box(css(".charts"))
  tab.point_at(
    css(".charts"),
    button.x + button.width / 2.0 - charts.x,
    button.y + button.height - 5.0 - charts.y,
  )
  tab.double_click(css(".charts"))
  expect is_asking(tab) and title(tab) == "The Nursery · turn 3 of 18"
}
