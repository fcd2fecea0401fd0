// Painting on the draft, by mouse, finger and keys.
import test_tabs { BrowserTab, css, wait }
import ./helpers {
  Device, desktop, easel, in_dialog, kept_cells, open_game, open_new_room, open_room,
  open_third_turn, paint, pixel, point, slide, tap, title, touch,
}
import ./rules/chart { cell_at }
import ./rules/helpers as rules_helpers { nursery_with, plain_nursery }

with test_tabs

test "a snail that's dragged leaves the cells that it passes as they were" {
  set_time_limit(3m)
  tab = open_new_room()
  paint(tab, :rivals_snail, [(6, 6), (14, 6)])
  expect kept_cells(tab) == nursery_with(:rivals_snail, [(14, 6)])
}

test "a finger paints on an upright draft, and a touch that's interrupted paints nothing" {
  set_time_limit(3m)
  tab = open_new_room()
  tab.resize(360, 640)
  for row in [4, 8] {
    touch(tab, 8, row, canvas: easel())
    slide(tab, 10, row, canvas: easel())
    if row == 4 { tab.finger_up() } else { tab.cancel_touch() }
  }

  expect kept_cells(tab) == nursery_with(:reef, [(8, 4), (9, 4), (10, 4)])

  // A tap is one stroke, though the browser follows it with a mouse's events.
  tap(tab, 14, 8, canvas: easel())
  expect kept_cells(tab).at(cell_at(14, 8)) == :reef
  for _ in 0..2 { tab.click(in_dialog("Undo")) }
  expect kept_cells(tab) == plain_nursery()
}

test "keys choose a brush, aim, paint a stroke while one is held, and undo in the room alone" {
  set_time_limit(3m)
  tab = open_third_turn()
  open_room(tab)
  for key in ["3", "right", "up", "enter", "up"] { tab.press(key) }
  expect kept_cells(tab) == nursery_with(:shore, [(4, 8)])
  expect tab.texts(css("#aim")) == ["Column 4, row 7: Water"]

  tab.key_down("space")
  for key in ["right", "right"] { tab.press(key) }
  tab.key_up("space")
  tab.press("right")
  expect kept_cells(tab) == nursery_with(:shore, [(4, 8), (4, 7), (5, 7), (6, 7)])
  tab.press("u")
  expect kept_cells(tab) == nursery_with(:shore, [(4, 8)])

  // A field keeps its own keys.
  tab.type("Name", "u1")
  expect tab.value("Name") == "u1" and kept_cells(tab) == nursery_with(:shore, [(4, 8)])
  tab.press("escape")
  expect title(tab) == "The Nursery · turn 3 of 18"
}

test "a stroke ends if the room is closed in the middle of it" {
  set_time_limit(3m)
  tab = open_new_room()
  point(tab, 8, 4, canvas: easel())
  tab.pointer_down()
  tab.press("escape")
  tab.pointer_up()
  open_room(tab)
  tab.hover(easel())
  expect kept_cells(tab) == nursery_with(:reef, [(8, 4)]) and tab.is_enabled(in_dialog("Undo"))
}

// Whether a canvas is sand-colored in a cell.
fn is_sandy(tab: BrowserTab, canvas: Str, column: Int, row: Int) -> Bool {
  wait(1s)
  (x, y) = pixel(tab.bounding_box(easel()), column, row, north: 0.15)
  color = tab.color_at(canvas, x, y)
  color.a == 255 and color.r > color.g > color.b > 120
}

test "a stroke shows as it's drawn, and becomes scenery when it ends" {
  set_time_limit(3m)
  tab = open_new_room()
  scenery = css(".easel canvas:first-child")
  tab.click("Shore")
  point(tab, 8, 4, canvas: easel())
  tab.pointer_down()
  expect is_sandy(tab, easel(), 8, 4) and not is_sandy(tab, scenery, 8, 4)
  tab.pointer_up()
  expect is_sandy(tab, scenery, 8, 4) and not is_sandy(tab, easel(), 8, 4)
}

test "the right button paints nothing" {
  set_time_limit(3m)
  tab = open_game(desktop)
  open_room(tab)
  point(tab, 8, 4, canvas: easel())
  tab.right_click(easel())
  expect kept_cells(tab) == plain_nursery() and tab.is_disabled(in_dialog("Undo"))
}

// What a screen reader is told about the cell that these keys aim at, with the mouse off the draft.
fn aimed_by(tab: BrowserTab, keys: [Text]) -> List<Text> {
  tab.hover(css("dialog h2"))
  for key in keys { tab.press(key) }
  tab.texts(css("#aim"))
}

test "a screen reader is told when the aim is on a fault, and the aim stops at the chart's edge" {
  set_time_limit(3m)
  tab = open_game(desktop)
  open_room(tab)
  paint(tab, :food, [(2, 8)])
  expect aimed_by(tab, ["up", "left"]) == ["Column 2, row 8: Food, at fault"]
  expect aimed_by(tab, List.filled(5, "left")) == ["Column 0, row 8: Shore"]
}

test "the arrows turn with a draft that stands on end" {
  set_time_limit(3m)
  tab = open_game(Device { width: 390, height: 800 })
  open_room(tab)
  draft = tab.bounding_box(easel())
  expect draft.height > draft.width
  expect aimed_by(tab, ["up"]) == ["Column 4, row 9: Water"]
  expect aimed_by(tab, ["right"]) == ["Column 4, row 10: Water"]
}
