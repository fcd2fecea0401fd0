import random
import test_tabs { BrowserTab, TestColor, css }
import ./helpers {
  choose, click, headline_of, leave, make_trim, open_game, open_third_turn, pixel, play,
  play_any_trim, position, tap, title, wait_for_turn, winning_turns,
}
import ./rules/chart { all_cells, cell_at, column_of }
import ./rules/race { Race }
import ./rules/trim { Trim, allowed_trims }
import ./rules/voyage { Voyage }

with test_tabs

test "a reload keeps the race, with the rival's trim and the turns to undo" {
  set_time_limit(3m)
  tab = open_third_turn()
  tab.reload()
  expect position(tab)
    == ["The Nursery · turn 3 of 18", "12 to go · 5 bubbles", "13 to go · 5 bubbles"]
  expect tab.texts(css("#detail")) == [
    "Mauve tried 9 shapes and added a bubble. As you are, you'd sail 1 cell and collect 1 bubble.",
  ]

  second_turn: List<Text> = [
    "The Nursery · turn 2 of 18",
    "13 to go · 4 bubbles",
    "13 to go · 4 bubbles",
  ]
  tab.click("Undo")
  expect position(tab) == second_turn
  tab.reload()
  expect position(tab) == second_turn
}

test "a trim counts even if the page is reloaded during its gust" {
  set_time_limit(3m)
  tab = open_third_turn()
  click(tab, 3, 6)
  expect headline_of(tab) == "You sail 1 cell and collect 1 bubble."
  tab.reload()
  wait_for_turn(tab)
  expect position(tab)
    == ["The Nursery · turn 4 of 18", "11 to go · 7 bubbles", "12 to go · 6 bubbles"]
}

test "a trim that's only lined up isn't kept" {
  set_time_limit(3m)
  tab = open_third_turn()
  third_turn = tab.screen()
  tap(tab, 3, 6)
  expect tab.is_visible("Add it")
  tab.reload()
  wait_for_turn(tab)
  expect tab.screen() == third_turn
}

type Deed = trim | undo | restart | choose

// The race as the player finds it, once the rival has trimmed.
fn after_rival(take race: Race, voyage: Voyage) -> Race {
  expect race.trim_rival(race.plan(voyage.rival).trim)
  race
}

test "whatever the player does, a page that's reloaded goes on like one that never is" {
  set_time_limit(5m)
  var rng = random.new(each(1, 2))
  (reloaded, untouched) = (open_game(), open_game(browser: "another"))
  tabs = [reloaded, untouched]
  var deeds = List.filled(6, Deed.trim) + [Deed.undo, :undo, :restart, :choose]
  rng.shuffle(edit deeds)

  // The turns so far, from which to pick trims that are allowed.
  var voyage = Voyage.nursery
  var turns: List<Race> = [after_rival(voyage.race(0), voyage)]
  for deed in [Deed.trim] + deeds {
    match deed {
      :trim => {
        var race = copy turns[turns.size - 1]
        trim = rng.choice(allowed_trims(race.sea, :player)) else panic("the player has room")
        expect race.sail(trim) is not none
        turns.push(after_rival(race, voyage))
        for tab in tabs { make_trim(tab, trim) }
      }
      :undo | :restart if turns.size == 1 => continue
      :undo => {
        _ = turns.pop()
        for tab in tabs { tab.click("Undo") }
      }
      :restart => {
        turns.truncate(1)
        for tab in tabs {
          tab.click("Restart")
          tab.click("Leave")
        }
      }
      :choose => {
        voyage = voyage.next()
        for tab in tabs {
          choose(tab, voyage)
          if turns.size > 1 { tab.click("Leave") }
        }

        turns = [after_rival(voyage.race(0), voyage)]
      }
    }

    if rng.chance(0.5) { wait_for_turn(reloaded) }
    reloaded.reload()
    for tab in tabs { wait_for_turn(tab) }
    expect reloaded.screen() == untouched.screen()
  }
}

// All that the page says, and the scenery's color in a band of cells where reefs may lie.
fn lagoon(tab: BrowserTab) -> (Text, List<TestColor>) {
  box = tab.bounding_box(css("#scenery"))
  spots = all_cells()
    .filter(cell => cell.r is 2 | 4 | 6 and 5 <= column_of(cell) <= 17)
    .map(cell => pixel(box, column_of(cell), cell.r))
  (tab.screen(), spots.map(((x, y)) => tab.color_at(css("#scenery"), x, y)))
}

test "open water is the same after a reload, and Restart then goes back to its start" {
  set_time_limit(5m)
  tab = open_game()
  choose(tab, :open_water)
  start = lagoon(tab)
  tab.reload()
  wait_for_turn(tab)
  expect lagoon(tab) == start

  for _ in 0..2 { _ = play_any_trim(tab) }
  tab.reload()
  expect title(tab) == "Open Water · turn 3 of 18"
  tab.click("Restart")
  leave(tab)
  expect lagoon(tab) == start
}

test "open water is kept when the page itself opens there, with every other voyage won" {
  set_time_limit(5m)
  wins = `{"fewest_turns":{"nursery":9,"teeth":9,"narrows":9,"atoll":9,"crown":9}}`
  tab = open_game(stored: [("logbook", wins)])
  start = lagoon(tab)
  expect title(tab) == "Open Water · turn 1 of 18"
  tab.reload()
  wait_for_turn(tab)
  expect lagoon(tab) == start
}

test "a finished race isn't kept, until its last trim is undone" {
  set_time_limit(5m)
  tab = open_game()
  play(tab, winning_turns)
  later = open_game()
  expect title(later) == "The Teeth · turn 1 of 18"
  later.click("Voyages")
  expect later.has_text(css("button", showing: "The Nursery"), "Won in 7 turns")
  tab.click("Undo")
  later.reload()
  expect title(later) == "The Nursery · turn 7 of 18"
}

test "a kept race that's damaged is dropped, and the wins are still logged" {
  set_time_limit(3m)
  tab = open_game(stored: [("logbook", `{"fewest_turns":{"nursery":7}}`)])
  choose(tab, :atoll)
  click(tab, 3, 8)
  wait_for_turn(tab)
  tab.reload()
  expect title(tab) == "The Atoll · turn 2 of 18"

  text = tab.stored(:local, "race") else panic("the race is kept")
  var on_reef = unseal(text) else panic("it's whole")
  on_reef.turns[0].players_trim = Trim.add(cell_at(9, 8))
  for damaged in [text[..text.size / 2], seal(on_reef)] {
    tab.store(:local, "race", damaged)
    tab.reload()
    expect title(tab) == "The Teeth · turn 1 of 18"
    tab.click("Voyages")
    expect tab.texts(css(".record")) == ["Won in 7 turns"]
  }
}

test "the page opens and plays, whatever is stored under each of its keys" {
  set_time_limit(3m)
  junk: Text = each("", "null", `{"journal":7,"fewest_turns":[1e999]}`, "[".repeat(100_000))
  tab = open_game(stored: [("race", junk), ("logbook", junk), ("sound", junk)])
  click(tab, 4, 10)
  tab.reload()
  expect title(tab) == "The Nursery · turn 2 of 18"
}

test "with no room to store it, a race goes on, and no older position comes back" {
  set_time_limit(3m)
  tab = open_third_turn()
  tab.set_storage_full(true)
  click(tab, 3, 6)
  wait_for_turn(tab)
  expect title(tab) == "The Nursery · turn 4 of 18"
  tab.click("Undo")
  expect title(tab) == "The Nursery · turn 3 of 18"
  tab.reload()
  expect title(tab) == "The Nursery · turn 1 of 18"
}

// The turn at which a new tab opens.
fn kept_turn() -> Text {
  tab = open_game()
  shown = title(tab)
  tab.close()
  shown
}

test "two tabs go on with their own races, and the one that the player last acted in is kept" {
  set_time_limit(5m)
  (first, second) = (open_third_turn(), open_game())
  choose(second, :teeth)
  leave(second)
  expect kept_turn() == "The Teeth · turn 1 of 18" and title(first) == "The Nursery · turn 3 of 18"

  // The first tab's rival trims last, since a hidden tab's gust waits. That doesn't count.
  click(first, 3, 6)
  first.hide()
  expect kept_turn() == "The Nursery · turn 4 of 18"
  click(second, 3, 8)
  wait_for_turn(second)
  first.show()
  wait_for_turn(first)
  expect title(first) == "The Nursery · turn 4 of 18"
    and title(second) == "The Teeth · turn 2 of 18"
  expect kept_turn() == "The Teeth · turn 2 of 18"

  first.click("Undo")
  expect kept_turn() == "The Nursery · turn 3 of 18" and title(second) == "The Teeth · turn 2 of 18"

  // The second U has nothing to undo, so it doesn't count either.
  second.press("u")
  first.click("Undo")
  second.press("u")
  expect kept_turn() == "The Nursery · turn 2 of 18"
}
