// When "Leave this race?" is asked, and what each answer does.
import test_tabs { css }
import ./helpers {
  choose, click, is_asking, open_game, open_room, open_third_turn, play, tap, title, wait_for_turn,
  winning_turns,
}

with test_tabs

test "Restart and choosing a voyage ask before they end a race" {
  set_time_limit(3m)
  tab = open_third_turn()
  third_turn = tab.screen()
  tab.click("Restart")
  expect is_asking(tab)
  tab.press("escape")
  expect tab.screen() == third_turn

  choose(tab, :nursery)
  tab.click("Keep sailing")
  expect tab.screen() == third_turn
  tab.click("Undo")
  expect title(tab) == "The Nursery · turn 2 of 18"

  choose(tab, :teeth)
  tab.click("Leave")
  expect title(tab) == "The Teeth · turn 1 of 18"
  tab.reload()
  expect title(tab) == "The Teeth · turn 1 of 18"
  choose(tab, :atoll)
  expect not is_asking(tab) and title(tab) == "The Atoll · turn 1 of 18"
}

test "Keep sailing is the default, and leaves a lined-up trim and the kept race as they were" {
  set_time_limit(3m)
  tab = open_third_turn()

  // A mouse over the lagoon would aim for itself, so it's put aside and a finger takes over.
  tab.hover(css("h1"))
  tap(tab, 3, 6)
  (lined_up, kept) = (tab.screen(), tab.stored(:local, "race"))
  for key in ["enter", "escape"] {
    for by_restart in [true, false] {
      tab.tap(if by_restart { "Restart" } else { "Voyages" })
      if not by_restart { tab.tap(css("button", showing: "Open Water")) }
      expect tab.is_focused("Keep sailing")

      // The game's own keys do nothing while it asks.
      tab.press("u")
      tab.press(key)
      expect tab.screen() == lined_up and tab.stored(:local, "race") == kept
    }
  }
}

test "a race is under way from the first trim's gust, until that trim is undone" {
  set_time_limit(3m)
  tab = open_game()
  click(tab, 4, 10)
  tab.click("Restart")
  tab.click("Keep sailing")
  wait_for_turn(tab)
  expect title(tab) == "The Nursery · turn 2 of 18"
  tab.click("Undo")
  choose(tab, :teeth)
  expect not is_asking(tab) and title(tab) == "The Teeth · turn 1 of 18"
}

test "nothing is asked once the race is over" {
  set_time_limit(5m)
  tab = open_game()
  play(tab, winning_turns)
  button = each("Race again", "Restart", "Next voyage")
  tab.click(button)
  voyage = if button == "Next voyage" { "The Teeth" } else { "The Nursery" }
  expect not is_asking(tab) and title(tab) == "{voyage} · turn 1 of 18"
}

test "Sail it asks before it ends a race" {
  set_time_limit(3m)
  tab = open_third_turn()
  third_turn = tab.screen()
  open_room(tab)
  tab.click("Sail it")
  tab.click("Keep sailing")
  expect tab.screen() == third_turn
}
