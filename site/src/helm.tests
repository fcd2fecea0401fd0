import test_tabs { BrowserTab, css }
import ./helpers {
  click, desktop, headline_of, open_game, open_room, open_third_turn, paint, play, point, tap,
  title, wait_for_turn,
}
import ./rules/chart { cell_at, column_of }
import ./rules/helpers as rules_helpers { gate, nursery_with }
import ./rules/hex { Cell }
import ./rules/own_lagoon { OwnLagoon }
import ./rules/packed { pack }
import ./rules/survey { Mark }
import ./rules/trim { allowed_trims }
import ./rules/voyage { Voyage }

with test_tabs

test "a tap says what a trim would do, and the button then makes it" {
  set_time_limit(3m)
  tab = open_game()
  tap(tab, 4, 10)
  expect headline_of(tab) == "Add it, and you sail 2 cells."
  tab.click("Add it")
  expect headline_of(tab) == "You sail 2 cells."

  // The raft is three lanes wide for the next breeze too.
  wait_for_turn(tab)
  expect tab.has_text(css("#detail"), "As you are, you'd sail 2 cells")
}

test "the headline follows a ring that's pointed at or tapped, and the line below doesn't" {
  set_time_limit(3m)
  tab = open_third_turn()
  detail =
    "Mauve tried 9 shapes and added a bubble. As you are, you'd sail 1 cell and collect 1 bubble."
  expect tab.texts(css("#detail")) == [detail]
  if each(true, false) { point(tab, 5, 9) } else { tap(tab, 5, 9) }
  expect headline_of(tab) == "Add it, and you sail 2 cells and collect 1 bubble."
  expect tab.texts(css("#detail")) == [detail]
}

test "the headline counts the bubbles that a trim itself sets loose or joins on" {
  set_time_limit(3m)
  tab = open_game()
  click(tab, 3, 7)
  wait_for_turn(tab)

  // This ring touches a loose bubble.
  point(tab, 6, 6)
  expect headline_of(tab) == "Add it, and you sail 2 cells and collect 1 bubble."

  // Another bubble hangs from this one, and Mauve sails off with it.
  click(tab, 4, 7)
  expect headline_of(tab) == "Pop it, and you sail 1 cell and lose 1 bubble."
  click(tab, 4, 7)
  expect headline_of(tab) == "You sail 1 cell and lose 1 bubble."
  wait_for_turn(tab)
  expect tab.texts(css(".player span")) == ["12 to go · 2 bubbles"]
}

type Input = mouse | finger | keys

// Lines a trim up without making it. The arrow keys start from the `snail`.
fn line_up(tab: BrowserTab, trim: Trim, input: Input, snail: Cell) {
  if trim.taken() is some(bubble) {
    aim(tab, input, snail, bubble)
    if input == :mouse { click(tab, column_of(bubble), bubble.r) }
    if input == :keys { tab.press("enter") }
  }

  if trim.placed() is some(ring) { aim(tab, input, trim.taken() else snail, ring) }
}

fn aim(tab: BrowserTab, input: Input, from: Cell, to: Cell) {
  match input {
    :mouse => point(tab, column_of(to), to.r)
    :finger => tap(tab, column_of(to), to.r)
    :keys => {
      (east, south) = (column_of(to) - column_of(from), to.r - from.r)
      for _ in 0..east.abs() {
        tab.press(if east > 0 { "right" } else { "left" })
      }

      for _ in 0..south.abs() {
        tab.press(if south > 0 { "down" } else { "up" })
      }
    }
  }
}

test "whatever is lined up, the line below says what the wind would do with no trim" {
  set_time_limit(5m)
  var race = Voyage.nursery.race(0)
  for row in [10, 9] {
    expect race.trim_rival(race.plan(:dozy).trim)
    expect race.sail(:add(cell_at(3, row))) is not none
  }

  expect race.trim_rival(race.plan(:dozy).trim)
  (tab, input) = (open_third_turn(), each(Input.all))
  for trim in allowed_trims(race.sea, :player) {
    line_up(tab, trim, input, race.sea.player.snail())
    trimmed = race.preview(trim) else panic("the trim is allowed")
    expect headline_of(tab)
      == "{verb(trim)} it, and you {words.players_passage(race.sea, trimmed, "Mauve")}."
    expect tab.texts(css("#detail"))[0]
      .ends_with("As you are, you'd sail 1 cell and collect 1 bubble.")
    tab.press("escape")
  }
}

test "Undo and Restart bring back the first turn, even in the middle of a gust" {
  set_time_limit(3m)
  tab = open_game()
  first_turn = tab.screen()
  for button in ["Undo", "Restart"] {
    for lets_it_end in [false, true] {
      expect tab.is_disabled(button)
      click(tab, 4, 10)
      if lets_it_end { wait_for_turn(tab) }
      tab.click(button)
      if button == "Restart" { tab.click("Leave") }
      wait_for_turn(tab)
      expect tab.screen() == first_turn
    }
  }
}

test "a snail that starts with no room to trim can drift" {
  set_time_limit(3m)
  var survey = nursery_with(:water, [(3, 8), (2, 9), (2, 3), (3, 4)])
  strokes: List<(Mark, Int, Int)> = [
    (:players_snail, 0, 0), (:rivals_snail, 1, 0), (:water, 2, 0), (:water, 3, 0), (:water, 4, 0),
  ]
  for (brush, column, row) in strokes { survey = survey.painted(cell_at(column, row), brush) }
  tab = open_game()
  tab.visit("/#{pack(OwnLagoon { ..gate(), survey })}")
  wait_for_turn(tab)
  tab.click("Drift")
  tab.reload()
  expect title(tab) == "Gate · turn 2 of 18"
}

test "a full raft is told to move or pop a bubble, and a click beside it adds nothing" {
  set_time_limit(3m)
  tab = open_game(desktop)
  open_room(tab)
  paint(tab, :players_bubble, [(4, 9), (5, 9), (6, 9)])
  tab.click("Sail it")
  wait_for_turn(tab)
  expect tab.texts(css(".player span")) == ["15 to go · 6 bubbles"]
  expect headline_of(tab) == "Your raft is full. Pick up a bubble to move or pop it."
  play(tab, [[(7, 9)]])
  expect tab.texts(css(".player span")) == ["15 to go · 6 bubbles"]
  expect title(tab) == "The Nursery · turn 1 of 18"
}
