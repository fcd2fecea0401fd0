// The faults that the room finds in a draft, and how it shows them.
import test_tabs { BrowserTab, wait }
import ./helpers { easel, in_dialog, kept_cells, open_new_room, open_room, paint, pixel, verdict }
import ./rules/chart { cell_at }
import ./rules/helpers as rules_helpers { plain_nursery }

with test_tabs

const ready = "It's ready to sail."

// The cells round the player's start that have a red ring.
fn marked(tab: BrowserTab) -> List<(Int, Int)> {
  wait(1s)
  box = tab.bounding_box(easel())
  List.filled_by(18, i => (2 + i / 3, 8 + i % 3)).filter(((column, row)) => {
    (x, y) = pixel(box, column, row, north: 0.48)
    color = tab.color_at(easel(), x, y)
    color.r > 230 and color.g < 120 and color.a > 230
  })
}

test "a raft has to be joined and small, and Undo takes back a copy" {
  set_time_limit(3m)
  tab = open_new_room()
  expect verdict(tab) == ready and tab.is_disabled(in_dialog("Undo"))
  paint(tab, :players_bubble, [(6, 9)])
  expect verdict(tab) == "Every bubble of a raft must join its snail." and marked(tab) == [(6, 9)]
  paint(tab, :players_bubble, [(4, 9), (5, 9)])
  expect verdict(tab) == ready and marked(tab) == []
  paint(tab, :players_bubble, [(7, 9)])
  expect verdict(tab) == "A raft starts with six bubbles at most."
  tab.click("Copy this race")
  expect verdict(tab) == ready
  tab.click(in_dialog("Undo"))
  tab.reload()
  open_room(tab)
  expect verdict(tab) == "A raft starts with six bubbles at most."
  expect marked(tab) == [(2, 9), (3, 8), (3, 9), (4, 9), (5, 9), (6, 9), (7, 9)]
}

test "snails move and aren't painted over, and foam and food have their limits" {
  set_time_limit(3m)
  tab = open_new_room()
  for brush in [Mark.reef, :rivals_snail] { paint(tab, brush, [(3, 9)]) }
  expect kept_cells(tab) == plain_nursery() and tab.is_disabled(in_dialog("Undo"))
  paint(tab, :players_snail, [(5, 9)])
  expect kept_cells(tab).at(cell_at(3, 9)) == :water
  expect verdict(tab) == "Every bubble of a raft must join its snail."
  expect marked(tab) == [(2, 9), (3, 8)]
  tab.click(in_dialog("Undo"))

  paint(tab, :loose_bubble, [(4, 9)])
  expect verdict(tab) == "A loose bubble can't start against a raft." and marked(tab) == [(4, 9)]
  paint(tab, :food, [(16, 6)])
  expect verdict(tab) == "Food belongs in the last six columns."
  for _ in 0..2 { tab.click(in_dialog("Undo")) }
  expect kept_cells(tab) == plain_nursery()

  // Each of these drags is so quick that only its ends are reported.
  for row in [2, 10] { paint(tab, :loose_bubble, [(6, row), (16, row)]) }
  expect verdict(tab) == "There can be 24 loose bubbles at most."
  paint(tab, :water, [(16, 10)])
  expect verdict(tab) == ready
}

test "nothing that's done at random in the room panics" {
  set_time_limit(5m)
  expect open_new_room().run_random_steps(60) succeeds
}
