import test_tabs { BrowserTab, css }
import ./helpers { choose, open_third_turn }

with test_tabs

fn is_asking(tab: BrowserTab) -> Bool { tab.is_visible("Leave this race?") }

test "Restart and choosing a voyage ask before they end a race" {
  set_time_limit(3m)
  tab = open_third_turn()
  third_turn = tab.screen()
  tab.click("Restart")
  expect is_asking(tab)
  tab.press("escape")
  expect tab.screen() == third_turn

  choose(tab, :nursery)
  tab.click("Keep sailing")
  expect tab.screen() == third_turn
  tab.click("Undo")
  expect tab.texts(css("#turn")) == ["The Nursery · turn 2 of 18"]

  choose(tab, :teeth)
  tab.click("Leave")
  expect tab.texts(css("#turn")) == ["The Teeth · turn 1 of 18"]
  tab.reload()
  expect tab.texts(css("#turn")) == ["The Teeth · turn 1 of 18"]
  choose(tab, :atoll)
  expect not is_asking(tab) and tab.texts(css("#turn")) == ["The Atoll · turn 1 of 18"]
}
