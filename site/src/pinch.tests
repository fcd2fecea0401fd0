// A pinch is for zooming, so it changes neither the draft nor the race.
import test_tabs { BrowserTab, wait }
import ./helpers {
  Device, easel, in_dialog, kept_cells, open_on, open_room, pixel, sea, title, wait_for_turn,
}
import ./rules/helpers as rules_helpers { nursery_with }
import ./rules/survey { Mark }

with test_tabs

const phone = Device { width: 390, height: 800, has_touch_screen: true }

fn land(tab: BrowserTab, canvas: Str, finger: Int, column: Int, row: Int) {
  (x, y) = pixel(tab.bounding_box(canvas), column, row)
  tab.finger_down(canvas, x, y, finger: finger)
}

fn slide(tab: BrowserTab, canvas: Str, finger: Int, column: Int, row: Int) {
  (x, y) = pixel(tab.bounding_box(canvas), column, row)
  tab.finger_move(canvas, x, y, finger: finger)
}

test "a pinch leaves the cell under its first finger alone, and one finger paints afterward" {
  set_time_limit(3m)
  (brush, column) = each((Mark.reef, 17), (Mark.players_snail, 12))
  tab = open_on(phone)
  open_room(tab)
  tab.tap(brush.label)
  land(tab, easel(), 1, column, 6)
  land(tab, easel(), 2, 20, 9)
  slide(tab, easel(), 1, column - 3, 3)
  slide(tab, easel(), 2, 22, 11)
  for finger in [1, 2] { tab.finger_up(finger: finger) }
  expect kept_cells(tab) == nursery_with(:water, []) and tab.is_disabled(in_dialog("Undo"))

  wait(1s)
  land(tab, easel(), 1, 8, 4)
  tab.finger_up()
  expect kept_cells(tab) == nursery_with(brush, [(8, 4)])
}

// The browser doesn't take the fingers over once one of them has begun a drag.
test "a pinch whose first finger slips doesn't move the bubble under its second" {
  set_time_limit(3m)
  tab = open_on(phone)
  land(tab, sea(), 1, 12, 3)
  slide(tab, sea(), 1, 14, 3)
  land(tab, sea(), 2, 2, 9)
  slide(tab, sea(), 2, 4, 10)
  for finger in [1, 2] { tab.finger_up(finger: finger) }
  wait_for_turn(tab)
  expect title(tab) == "The Nursery · turn 1 of 18"
}
