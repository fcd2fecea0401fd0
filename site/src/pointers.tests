// Of several fingers only the latest counts, and a pinch changes neither the draft nor the race.
import test_tabs { BrowserTab, css, wait }
import ./helpers {
  easel, headline_of, in_dialog, kept_cells, open_game, open_room, pixel, sea, slide, tap, title,
  touch, upright_phone, wait_for_turn,
}
import ./rules/helpers as rules_helpers { nursery_with, plain_nursery }
import ./rules/survey { Mark }

with test_tabs

test "a finger that rests on a ring doesn't move the bubble that another picks up" {
  set_time_limit(3m)
  tab = open_game()
  (x, y) = pixel(tab.bounding_box(sea()), 4, 10)
  tab.finger_down(sea(), x, y, finger: 2)
  touch(tab, 2, 9)
  tab.finger_move(sea(), x + 2.0, y, finger: 2)
  tab.finger_up()
  tab.finger_up(finger: 2)
  expect headline_of(tab) == "Pop it, and you sail 1 cell."
}

test "two fingers that each touch a cell of their own never make a trim, whichever trembles" {
  set_time_limit(5m)
  tab = open_game()
  box = tab.bounding_box(sea())

  // These are a bubble, a ring and open water.
  spots = [pixel(box, 2, 9), pixel(box, 4, 10), pixel(box, 12, 3)]
  (trembling, lifts) = (each(0, 1), each([0, 1], [1, 0]))
  for first in spots {
    for second in spots.filter(spot => spot != first) {
      touches = [first, second]
      for i, (x, y) in touches { tab.finger_down(sea(), x, y, finger: i + 1) }
      (x, y) = touches[trembling]
      tab.finger_move(sea(), x + 2.0, y, finger: trembling + 1)
      for i in lifts { tab.finger_up(finger: i + 1) }
      expect tab.is_disabled("Undo")
      tab.press("escape")
    }
  }

  // One finger still plays afterward.
  for _ in 0..2 { tap(tab, 4, 10) }
  expect tab.is_enabled("Undo")
}

test "a pinch leaves the cell under its first finger alone, and one finger paints afterward" {
  set_time_limit(3m)
  (brush, column) = each((Mark.reef, 17), (Mark.players_snail, 12))
  tab = open_game(upright_phone)
  open_room(tab)
  tab.tap(brush.label)
  touch(tab, column, 6, canvas: easel())
  touch(tab, 20, 9, canvas: easel(), finger: 2)
  slide(tab, column - 3, 3, canvas: easel())
  slide(tab, 22, 11, canvas: easel(), finger: 2)
  for finger in [1, 2] { tab.finger_up(finger: finger) }
  expect kept_cells(tab) == plain_nursery() and tab.is_disabled(in_dialog("Undo"))

  wait(1s)
  tap(tab, 8, 4, canvas: easel())
  expect kept_cells(tab) == nursery_with(brush, [(8, 4)])
}

// The browser doesn't take the fingers over once one of them has begun a drag.
test "a pinch whose first finger slips doesn't move the bubble under its second" {
  set_time_limit(3m)
  tab = open_game(upright_phone)
  touch(tab, 12, 3)
  slide(tab, 14, 3)
  touch(tab, 2, 9, finger: 2)
  slide(tab, 4, 10, finger: 2)
  for finger in [1, 2] { tab.finger_up(finger: finger) }
  wait_for_turn(tab)
  expect title(tab) == "The Nursery · turn 1 of 18"
}

// One way to pinch. The near finger goes from the player's bubble at (2, 9) to the ring at (4, 10),
// which would paint or trim if it were alone. The far one may be off the canvas.
data Pinch { is_far_off: Bool, first: Int, first_slips: Bool, spreader: Int, first_lifted: Int }

const near = 1
const far = 2

fn other(finger: Int) -> Int { near + far - finger }

fn all_pinches() -> List<Pinch> {
  List.filled_by(32, i => Pinch {
    is_far_off: i % 2 == 1,
    first: near + i / 2 % 2,
    first_slips: i / 4 % 2 == 1,
    spreader: near + i / 8 % 2,
    first_lifted: near + i / 16,
  })
}

fn make_pinch(tab: BrowserTab, canvas: Str, heading: Str, pinch: Pinch) {
  for finger in [pinch.first, other(pinch.first)] {
    if finger == near {
      touch(tab, 2, 9, canvas: canvas, finger: near)
    } else if pinch.is_far_off {
      tab.finger_down(heading, 5.0, 5.0, finger: far)
    } else {
      touch(tab, 14, 3, canvas: canvas, finger: far)
    }

    if finger == pinch.first and pinch.first_slips {
      if finger == near {
        slide(tab, 3, 10, canvas: canvas, finger: near)
      } else {
        slide(tab, 16, 3, canvas: canvas, finger: far)
      }
    }
  }

  if pinch.spreader == near {
    slide(tab, 4, 10, canvas: canvas, finger: near)
  } else {
    slide(tab, 22, 0, canvas: canvas, finger: far)
  }

  for finger in [pinch.first_lifted, other(pinch.first_lifted)] { tab.finger_up(finger: finger) }
  wait(1s)
}

test "however two fingers pinch, and with any brush, the draft and its Undo are as they were" {
  set_time_limit(10m)
  tab = open_game(upright_phone)
  open_room(tab)
  tap(tab, 8, 4, canvas: easel())
  for i, pinch in all_pinches() {
    tab.tap(Mark.all[i % Mark.all.size].label)
    make_pinch(tab, easel(), css("dialog h2"), pinch)
    expect kept_cells(tab) == nursery_with(:reef, [(8, 4)])
  }

  tab.tap(in_dialog("Undo"))
  expect kept_cells(tab) == plain_nursery() and tab.is_disabled(in_dialog("Undo"))
}

test "however two fingers pinch, the race is as it was" {
  set_time_limit(10m)
  tab = open_game(upright_phone)
  for pinch in all_pinches() {
    make_pinch(tab, sea(), css("h1"), pinch)
    expect tab.is_disabled("Undo")
    tab.press("escape")
  }

  // The near finger does trim by itself.
  touch(tab, 2, 9, finger: near)
  slide(tab, 4, 10, finger: near)
  tab.finger_up()
  expect tab.is_enabled("Undo")
}
