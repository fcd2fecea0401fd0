// The second half of a double press on a button is never for what then appears under it.
import test_tabs { BrowserTab, css, wait }
import ./helpers {
  Device, click, easel, in_dialog, kept_cells, middle_of, open_on, open_room, paint, pixel,
  press_at, title, verdict, wait_for_turn,
}
import ./rules/helpers as rules_helpers { nursery_with }

with test_tabs

const desktop = Device { width: 1200, height: 750, has_touch_screen: false }
const upright_phone = Device { width: 390, height: 800, has_touch_screen: true }
const sideways_phone = Device { width: 844, height: 390, has_touch_screen: true }

// Returns the spot, which is the button's middle.
fn double_press(tab: BrowserTab, device: Device, button: Str) -> (F64, F64) {
  wait(1s)
  spot = middle_of(tab.bounding_box(button))
  press_at(tab, device, spot)
  wait(150ms)
  press_at(tab, device, spot)
  wait(1s)
  spot
}

// Sails The Nursery with the player's snail alone in this cell, and the Reef brush chosen.
fn sail_from(tab: BrowserTab, column: Int, row: Int) {
  open_room(tab)
  paint(tab, :players_snail, [(column, row)])
  for cell in [(2, 9), (3, 8)] { paint(tab, :water, [cell]) }
  tab.click("Reef")
  tab.click("Sail it")
  wait_for_turn(tab)
}

test "a double press on Replace or Cancel doesn't paint, and a later press does" {
  set_time_limit(3m)
  (device, button) = each((desktop, "Replace"), (desktop, "Cancel"), (upright_phone, "Cancel"))
  tab = open_on(device)
  open_room(tab)
  for _ in 0..2 { tab.click("Save") }
  _ = double_press(tab, device, button)
  expect kept_cells(tab) == nursery_with(:water, []) and tab.is_disabled(in_dialog("Undo"))
  expect verdict(tab) == "Saved. You'll find it in Voyages."

  box = tab.bounding_box(easel())
  (x, y) = pixel(box, 19, 8)
  press_at(tab, device, (box.x + x, box.y + y))
  expect kept_cells(tab) == nursery_with(:reef, [(19, 8)])
}

test "a double tap on the result card's Chart room opens the room and doesn't paint" {
  set_time_limit(3m)
  tab = open_on(sideways_phone)
  sail_from(tab, 16, 6)
  draft = kept_cells(tab)
  click(tab, 16, 5)
  wait_for_turn(tab)
  _ = double_press(tab, sideways_phone, "Chart room")
  expect tab.texts(css("dialog h2")) == ["Chart room"] and kept_cells(tab) == draft
}

test "a double click on Keep sailing doesn't play the ring under it, and a later click does" {
  set_time_limit(3m)
  tab = open_on(desktop)
  sail_from(tab, 11, 7)
  click(tab, 11, 8)
  wait_for_turn(tab)
  tab.click("Restart")
  spot = double_press(tab, desktop, "Keep sailing")
  if each(false, true) { tab.reload() }
  wait_for_turn(tab)
  expect title(tab) == "The Nursery · turn 2 of 18"

  press_at(tab, desktop, spot)
  wait_for_turn(tab)
  expect title(tab) == "The Nursery · turn 3 of 18"
}
