import test_tabs { BrowserTab, css, wait }
import ./helpers {
  easel, in_dialog, kept_cells, open_new_room, open_room, open_third_turn, paint, pixel, point,
  slide, tap, title, touch, verdict,
}
import ./rules/chart { cell_at }
import ./rules/helpers as rules_helpers { nursery_with, plain_nursery }

with test_tabs

const ready = "It's ready to sail."

// The cells round the player's start that have a red ring.
fn marked(tab: BrowserTab) -> List<(Int, Int)> {
  wait(1s)
  box = tab.bounding_box(easel())
  List.filled_by(18, i => (2 + i / 3, 8 + i % 3)).filter(((column, row)) => {
    (x, y) = pixel(box, column, row, north: 0.48)
    color = tab.color_at(easel(), x, y)
    color.r > 230 and color.g < 120 and color.a > 230
  })
}

test "a raft has to be joined and small, and Undo takes back a copy" {
  set_time_limit(3m)
  tab = open_new_room()
  expect verdict(tab) == ready and tab.is_disabled(in_dialog("Undo"))
  paint(tab, :players_bubble, [(6, 9)])
  expect verdict(tab) == "Every bubble of a raft must join its snail." and marked(tab) == [(6, 9)]
  paint(tab, :players_bubble, [(4, 9), (5, 9)])
  expect verdict(tab) == ready and marked(tab) == []
  paint(tab, :players_bubble, [(7, 9)])
  expect verdict(tab) == "A raft starts with six bubbles at most."
  tab.click("Copy this race")
  expect verdict(tab) == ready
  tab.click(in_dialog("Undo"))
  tab.reload()
  open_room(tab)
  expect verdict(tab) == "A raft starts with six bubbles at most."
  expect marked(tab) == [(2, 9), (3, 8), (3, 9), (4, 9), (5, 9), (6, 9), (7, 9)]
}

test "snails move and aren't painted over, and foam and food have their limits" {
  set_time_limit(3m)
  tab = open_new_room()
  for brush in [Mark.reef, :rivals_snail] { paint(tab, brush, [(3, 9)]) }
  expect kept_cells(tab) == plain_nursery() and tab.is_disabled(in_dialog("Undo"))
  paint(tab, :players_snail, [(5, 9)])
  expect kept_cells(tab).at(cell_at(3, 9)) == :water
  expect verdict(tab) == "Every bubble of a raft must join its snail."
  expect marked(tab) == [(2, 9), (3, 8)]
  tab.click(in_dialog("Undo"))

  paint(tab, :loose_bubble, [(4, 9)])
  expect verdict(tab) == "A loose bubble can't start against a raft." and marked(tab) == [(4, 9)]
  paint(tab, :food, [(16, 6)])
  expect verdict(tab) == "Food belongs in the last six columns."
  for _ in 0..2 { tab.click(in_dialog("Undo")) }
  expect kept_cells(tab) == plain_nursery()

  // Each of these drags is so quick that only its ends are reported.
  for row in [2, 10] { paint(tab, :loose_bubble, [(6, row), (16, row)]) }
  expect verdict(tab) == "There can be 24 loose bubbles at most."
  paint(tab, :water, [(16, 10)])
  expect verdict(tab) == ready
}

test "one Undo takes a whole wall away, and the race is as it was" {
  set_time_limit(3m)
  tab = open_third_turn()
  (third_turn, kept) = (tab.screen(), tab.stored(:local, "race"))
  open_room(tab)
  wall = List.filled_by(11, row => (10, row + 1))
  paint(tab, :reef, wall)
  expect kept_cells(tab) == nursery_with(:reef, wall)
  expect verdict(tab) == "Each snail needs a way to the food."
  tab.click(in_dialog("Undo"))
  expect kept_cells(tab) == plain_nursery() and tab.is_disabled(in_dialog("Undo"))
  tab.click("Close")
  expect tab.screen() == third_turn and tab.stored(:local, "race") == kept
}

test "a snail that's dragged leaves the cells that it passes as they were" {
  set_time_limit(3m)
  tab = open_new_room()
  paint(tab, :rivals_snail, [(6, 6), (14, 6)])
  expect kept_cells(tab) == nursery_with(:rivals_snail, [(14, 6)])
}

test "a finger paints on an upright draft, and a touch that's interrupted paints nothing" {
  set_time_limit(3m)
  tab = open_new_room()
  tab.resize(360, 640)
  for row in [4, 8] {
    touch(tab, 8, row, canvas: easel())
    slide(tab, 10, row, canvas: easel())
    if row == 4 { tab.finger_up() } else { tab.cancel_touch() }
  }

  expect kept_cells(tab) == nursery_with(:reef, [(8, 4), (9, 4), (10, 4)])

  // A tap is one stroke, though the browser follows it with a mouse's events.
  tap(tab, 14, 8, canvas: easel())
  expect kept_cells(tab).at(cell_at(14, 8)) == :reef
  for _ in 0..2 { tab.click(in_dialog("Undo")) }
  expect kept_cells(tab) == plain_nursery()
}

test "tabs share the draft, and Undo in one can't erase what the other drew" {
  set_time_limit(3m)
  (first, second) = (open_new_room(), open_new_room())
  paint(first, :reef, [(8, 4)])
  paint(second, :reef, [(9, 4)])
  wait(1s)
  expect kept_cells(first) == nursery_with(:reef, [(8, 4), (9, 4)])
  expect first.is_disabled(in_dialog("Undo")) and second.is_enabled(in_dialog("Undo"))
}

test "a kept draft that's damaged gives way to The Nursery" {
  set_time_limit(3m)
  tab = open_new_room()
  paint(tab, :food, [(8, 4)])
  text = tab.stored(:local, "draft") else panic("the draft is kept")
  tab.store(
    :local,
    "draft",
    each("[", text.replace("rivals_snail", "water"), text.replace(`"shore",`, "")),
  )
  tab.reload()
  open_room(tab)
  expect verdict(tab) == ready
}

test "keys choose a brush, aim, paint a stroke while one is held, and undo in the room alone" {
  set_time_limit(3m)
  tab = open_third_turn()
  open_room(tab)
  for key in ["3", "right", "up", "enter", "up"] { tab.press(key) }
  expect kept_cells(tab) == nursery_with(:shore, [(4, 8)])
  expect tab.texts(css("#aim")) == ["Column 4, row 7: Water"]

  tab.key_down("space")
  for key in ["right", "right"] { tab.press(key) }
  tab.key_up("space")
  tab.press("right")
  expect kept_cells(tab) == nursery_with(:shore, [(4, 8), (4, 7), (5, 7), (6, 7)])
  tab.press("u")
  expect kept_cells(tab) == nursery_with(:shore, [(4, 8)])

  // A field keeps its own keys.
  tab.type("Name", "u1")
  expect tab.value("Name") == "u1" and kept_cells(tab) == nursery_with(:shore, [(4, 8)])
  tab.press("escape")
  expect title(tab) == "The Nursery · turn 3 of 18"
}

test "a stroke ends if the room is closed in the middle of it" {
  set_time_limit(3m)
  tab = open_new_room()
  point(tab, 8, 4, canvas: easel())
  tab.pointer_down()
  tab.press("escape")
  tab.pointer_up()
  open_room(tab)
  tab.hover(easel())
  expect kept_cells(tab) == nursery_with(:reef, [(8, 4)]) and tab.is_enabled(in_dialog("Undo"))
}

// Whether a canvas is sand-colored in a cell.
fn is_sandy(tab: BrowserTab, canvas: Str, column: Int, row: Int) -> Bool {
  wait(1s)
  (x, y) = pixel(tab.bounding_box(easel()), column, row, north: 0.15)
  color = tab.color_at(canvas, x, y)
  color.a == 255 and color.r > color.g > color.b > 120
}

test "a stroke shows as it's drawn, and becomes scenery when it ends" {
  set_time_limit(3m)
  tab = open_new_room()
  scenery = css(".sheet canvas:first-child")
  tab.click("Shore")
  point(tab, 8, 4, canvas: easel())
  tab.pointer_down()
  expect is_sandy(tab, easel(), 8, 4) and not is_sandy(tab, scenery, 8, 4)
  tab.pointer_up()
  expect is_sandy(tab, scenery, 8, 4) and not is_sandy(tab, easel(), 8, 4)
}

test "nothing that's done at random in the room panics" {
  set_time_limit(5m)
  expect open_new_room().run_random_steps(60) succeeds
}
