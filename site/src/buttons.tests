// Every button takes a press, anywhere on it and on any screen.
import test_tabs { BoundingBox, BrowserTab, css, wait }
import ./helpers {
  Device, finish_long_race, long_race, middle_of, open_game, open_room, point_in_window, press_at,
  screen_sizes, sideways_phone, wait_for_turn,
}

with test_tabs

// The middle of a box, and a spot just inside each of its edges.
fn spots_on(box: BoundingBox, inset: F64) -> List<(F64, F64)> {
  (x, y) = middle_of(box)
  [
    (x, y),
    (box.x + inset, y),
    (box.x + box.width - inset, y),
    (x, box.y + inset),
    (x, box.y + box.height - inset),
  ]
}

test "on a low screen, Voyages and How to play open from their middles and near any edge" {
  set_time_limit(5m)
  device = each(
    sideways_phone,
    Device { width: 640, height: 360, has_touch_screen: true },
    Device { width: 667, height: 375, has_touch_screen: true },
    Device { width: 932, height: 430, has_touch_screen: true },
    Device { width: 1000, height: 500, has_touch_screen: false },
  )
  tab = open_game(device)
  for name in ["Voyages", "How to play"] {
    for spot in spots_on(tab.bounding_box(name), 2.0) {
      press_at(tab, device, spot)
      expect tab.texts(css("dialog h2")) == [name]
      tab.press("escape")
      wait(1s)
    }
  }
}

test "a slow click on the very end of a wide button counts" {
  set_time_limit(3m)
  tab = open_game()
  tab.resize(1400, 800)
  open_room(tab)
  tab.point_at("Sail it", 1.0, tab.bounding_box("Sail it").height / 2.0)
  tab.pointer_down()
  wait(1s)
  tab.pointer_up()
  expect tab.count(css("dialog")) == 0
}

// Each thing that the page can have in front, and the element that holds its buttons.
table Showing | front: Str {
  race        | "main"
  result      | "section"
  question    | "dialog"
  voyages     | "dialog"
  help        | "dialog"
  room        | "dialog"
}

fn open_showing(showing: Showing, has_touch_screen: Bool) -> BrowserTab {
  tab = open_game(Device { has_touch_screen }, race: long_race(18))
  match showing {
    :race => {}
    :result => finish_long_race(tab)
    :question => tab.click("Restart")
    :voyages => tab.click("Voyages")
    :help => tab.click("How to play")
    :room => open_room(tab)
  }

  wait_for_turn(tab)
  tab
}

test "at any size, no button shares its place with anything else, even what can't be seen" {
  set_time_limit(10m)
  showing = each(Showing.all)
  tab = open_showing(showing, each(false, true))
  point_in_window(tab, (1.0, 1.0))
  var covered = List<Text>()
  for (width, height) in screen_sizes() {
    tab.resize(width, height)

    // These are the buttons, and all that's neither round one nor in one. The toasts' holder and an
    // option have no box to measure.
    parts = tab.bounding_boxes(css("{showing.front} :not(:has(button, .toasts), button *, option)"))
    for i, button in tab.bounding_boxes(css("{showing.front} button")) {
      if parts.count(part => part.overlaps(button)) != 1 {
        covered.push("button {i} at {width} by {height}")
      }
    }
  }

  expect covered.join(", ") == ""
}

test "no button moves from under a press while it's held" {
  set_time_limit(5m)
  showing = each(Showing.all)
  tab = open_showing(showing, false)
  buttons = css("{showing.front} button")
  at_rest = tab.bounding_boxes(buttons)
  for box in at_rest {
    (x, y) = middle_of(box)
    point_in_window(tab, (x, y))
    tab.pointer_down()
    wait(500ms)
    expect tab.bounding_boxes(buttons) == at_rest

    // It's let go beside the button, so that nothing happens.
    point_in_window(tab, (x, box.y - 2.0))
    tab.pointer_up()
  }
}
