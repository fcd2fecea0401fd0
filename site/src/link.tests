import test_tabs { BrowserTab, css }
import ./helpers {
  choose, click, desktop, draw_gate, expect_start_of_gate, first_forecast_in_fog, forecast,
  in_dialog, is_asking, open_game, open_new_room, open_room, open_third_turn, paint, play, title,
  verdict, wait_for_turn, winds_in, winning_turns,
}
import ./rules/chart { cell_at }
import ./rules/helpers as rules_helpers { gate, outermost }

with test_tabs

const refusal = "This link doesn't hold a lagoon."

// The link that the first chart room made for Gate. Those that people have sent must go on working.
const gates_link = "/#"
  + "gu2Ch6tZQAGE3zCgcdNxX-FER2F0ZcCJqwpZKwECAgICAgICAgICAgICAgICAgICAgICAgICAgIAAAAAAAABAAAA"
  + "AAAAAgICAgICAgICAAAAAAAAAAAAAAAAAAAAAAACAgICAggHAAAAAAAEAQAAAAAAAAAAAAICAgICAAgAAAAAAAAB"
  + "AAAAAAAAAAAAAAICAgAAAAAAAAAAAAEAAAAAAAADAwAAAgICAAAAAAAABAAAAQABAAAAAAMDAwAAAgIAAAAAAAAA"
  + "AAABAAAAAAAAAwMAAAICAgIABgAAAAAAAAEAAAAAAAAAAAAAAgICAgYFAAAAAAAEAQAAAAAAAAAAAAICAgICAgAA"
  + "AAAAAAABAAAAAAAAAAAAAgICAgICAgAAAAAAAAEAAAAAAAACAgICAgICAgICAgICAgICAgICAgICAgICAgICAhuw"
  + "7t0I"

// A link is either followed from elsewhere, which loads the page, or pasted into its open tab.
fn open_link(tab: BrowserTab, address: Str, is_pasted: Bool) {
  if not is_pasted { tab.visit("/?elsewhere") }
  tab.visit(address)
  wait_for_turn(tab)
}

fn copied_link(tab: BrowserTab) -> Text {
  tab.click("Copy link")
  address = tab.copied() else panic("the link is copied")
  expect verdict(tab) == "Link copied."
    and tab.value("Link") == address
    and address.starts_with("http")
  "/#{address.cut('#').1 else panic("the lagoon comes after a #")}"
}

test "Copy link copies and shows an address, until the draft changes" {
  set_time_limit(3m)
  tab = open_new_room()
  draw_gate(tab)
  expect copied_link(tab) == gates_link
  paint(tab, :reef, [(14, 3)])
  expect not tab.is_visible("Link") and verdict(tab) == "It's ready to sail."
}

test "a link asks before it ends a race, and a reload doesn't open it again" {
  set_time_limit(5m)
  is_pasted = each(false, true)
  tab = open_third_turn()
  third_turn = tab.screen()
  open_link(tab, gates_link, is_pasted)
  tab.click("Keep sailing")
  tab.reload()
  expect tab.screen() == third_turn

  open_link(tab, gates_link, is_pasted)
  tab.click("Leave")
  expect_start_of_gate(tab)
  click(tab, 4, 10)
  tab.reload()
  expect title(tab) == "Gate · turn 2 of 18" and not is_asking(tab)
  expect tab.stored_keys(:local) == ["race"]
  open_room(tab)
  expect tab.value("Name") == "The Nursery"
}

test "a link that's pasted over a dialog or a question is the one that's asked about" {
  set_time_limit(3m)
  tab = open_third_turn()
  tab.click(each("Restart", "Voyages"))
  open_link(tab, gates_link, true)
  tab.click("Leave")
  expect_start_of_gate(tab)
  expect tab.count(css("dialog")) == 0
}

test "a link that's damaged or has a fault says so, and leaves the race alone" {
  set_time_limit(5m)
  tab = open_third_turn()
  kept = tab.stored(:local, "race")
  closed = OwnLagoon { ..gate(), survey: gate().survey.painted(cell_at(10, 2), :reef) }

  // In the second, these letters make (4, 1) a reef.
  bad_links: List<Text> = [
    gates_link[..gates_link.size - 5],
    gates_link.replace("AgIAAAAAAAABAAAAAAAAAg", "AgIBAAAAAAABAAAAAAAAAg"),
    "/#{pack(closed)}",
    "/#%E0%A4%A",
  ]
  for address in bad_links {
    open_link(tab, address, false)
    expect tab.is_visible(refusal) and not is_asking(tab)
    expect title(tab) == "The Nursery · turn 3 of 18" and tab.stored(:local, "race") == kept
  }

  tab.reload()
  expect not tab.is_visible(refusal)
}

test "a name comes through a link as it was typed, and both browsers then have the same race" {
  set_time_limit(5m)
  name = "<b>Zoë</b> & #1? 🐌"
  sender = open_new_room()
  sender.type("Name", name)
  sender.type("Rival", "Indigo (canny)")
  sender.type("Weather", "999999999")
  friend = open_game(browser: "friend")
  open_link(friend, copied_link(sender), false)
  sender.click("Sail it")
  for tab in [sender, friend] {
    wait_for_turn(tab)
    click(tab, 4, 10)
    wait_for_turn(tab)
  }

  expect title(friend) == "{name} · turn 2 of 18" and friend.screen() == sender.screen()
}

test "fog comes through a link, and Copy this race takes the race's fog or lack of it" {
  set_time_limit(5m)
  sender = open_new_room()
  sender.click("Fog")
  sender.type("Name", "Mist")
  friend = open_game(browser: "friend")
  open_link(friend, copied_link(sender), false)
  expect title(friend) == "Mist · turn 1 of 18" and forecast(friend) == first_forecast_in_fog

  open_room(friend)
  friend.click("Copy this race")
  expect friend.is_checked("Fog")
  friend.click(in_dialog("Undo"))
  expect not friend.is_checked("Fog")
  friend.click("Close")
  choose(friend, :teeth)
  expect winds_in(friend, "Forecast")
    == ["Breeze To the north-east", "Breeze To the east", "Gale To the east"]

  open_room(friend)
  friend.click("Fog")
  expect friend.is_checked("Fog")
  friend.click("Copy this race")
  expect not friend.is_checked("Fog")
}

test "a lagoon at every limit is linked, raced against the deepest rival and reloaded" {
  set_time_limit(5m)

  // The rival takes in all the loose bubbles either way, but in fog it does so by adding one.
  (is_foggy, bubbles) = each((false, 29), (true, 30))
  tab = open_game()
  open_link(tab, "/#{pack(OwnLagoon { ..outermost(), is_foggy })}", true)
  click(tab, 1, 12)

  // This is before the rival's second trim.
  tab.reload()
  expect title(tab) == "{outermost().name} · turn 2 of 18"
  expect tab.texts(css(".standing span"))[1].ends_with("{bubbles} bubbles")
}

test "a win from a link doesn't count for The Nursery, even if the link is an unchanged copy" {
  set_time_limit(5m)
  sender = open_game(desktop)
  open_room(sender)
  friend = open_game(desktop, browser: "friend")
  open_link(friend, copied_link(sender), false)
  play(friend, winning_turns)
  expect friend.is_visible("You reached the food in 7 turns, with Mauve 10 cells away.")
  expect friend.texts(css("section button")) == ["Race again", "Chart room"]
  friend.click("Voyages")
  expect friend.is_visible("Your shelf 0 of 12") and friend.count(css(".record")) == 0
  friend.reload()
  expect title(friend) == "The Nursery · turn 1 of 18"
}
