// The room's fields for a name, a rival, a weather number and fog.
import test_tabs { css }
import ./helpers { open_new_room, open_room, paint, verdict, winds_in }

with test_tabs

test "Fog is off at first, leaves the room just its first wind, and lasts after a reload" {
  set_time_limit(3m)
  tab = open_new_room()
  winds: List<Text> = ["Breeze To the east", "Breeze To the north-east", "Light air To the east"]
  expect not tab.is_checked("Fog") and winds_in(tab, "First winds") == winds
  tab.click("Fog")
  expect winds_in(tab, "First winds") == winds[..1] and tab.count(css("dialog li")) == 1
  tab.reload()
  open_room(tab)
  expect tab.is_checked("Fog") and winds_in(tab, "First winds") == winds[..1]
  tab.click("Fog")
  expect not tab.is_checked("Fog") and winds_in(tab, "First winds") == winds
}

test "a blank name or too large a number is the first fault, and can't be sailed" {
  set_time_limit(3m)
  tab = open_new_room()
  (field, bad, good) = each(("Name", "   ", "A"), ("Weather", "1000000000", "999999999"))
  tab.type(field, bad)
  tab.reload()
  open_room(tab)
  expect verdict(tab) == "It needs a name and a weather number." and tab.value(field) == bad
  expect tab.texts(css(".orders button:enabled")) == []
  tab.type(field, good)
  expect tab.count(css(".orders button:disabled")) == 0
  paint(tab, :food, [(16, 6)])
  expect tab.texts(css(".orders button:enabled")) == []
}
