import test_tabs
import ./helpers { open_game }

with test_tabs

test "muting lasts after a reload" {
  set_time_limit(3m)
  tab = open_game()
  tab.click("Mute")
  tab.reload()
  expect tab.is_visible("Unmute")
}
