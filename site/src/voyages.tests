import test_tabs { css }
import ./helpers { choose, leave, open_game }
import ./words

with test_tabs

test "each charted voyage's rival plans with its own skill" {
  set_time_limit(5m)
  tab = open_game()
  for voyage in Voyage.all.filter(it => it != :open_water) {
    choose(tab, voyage)
    news = words.rivals_trim(voyage.race(0).plan(voyage.rival), voyage.rival.snail)
    expect tab.texts(css("#detail"))[0].ends_with(news)
  }
}

test "open water is new each time that it's chosen, and Restart keeps it" {
  set_time_limit(5m)
  tab = open_game()
  choose(tab, :open_water)
  first = tab.screen()

  // Restart is only offered once there's a turn to take back.
  for key in ["right", "enter"] { tab.press(key) }
  tab.click("Restart")
  leave(tab)
  expect tab.screen() == first
  choose(tab, :open_water)
  expect tab.screen() != first
}
