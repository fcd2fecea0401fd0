import random
import test_tabs { BrowserTab, css }
import ./helpers { choose, click, make_trim, open_game, open_third_turn, tap, wait_for_turn }
import ./rules/race { Race }
import ./rules/trim { allowed_trims }
import ./rules/voyage { Voyage }

with test_tabs

// The turn, and then how the player and the rival stand.
fn position(tab: BrowserTab) -> List<Text> { tab.texts(css("#turn, .standing span")) }

test "a reload keeps the race, with the rival's trim and the turns to undo" {
  set_time_limit(3m)
  tab = open_third_turn()
  tab.reload()
  expect position(tab)
    == ["The Nursery · turn 3 of 18", "12 to go · 5 bubbles", "13 to go · 5 bubbles"]
  expect tab.texts(css("#detail")) == [
    "Mauve tried 9 shapes and added a bubble. As you are, you'd sail 1 cell and collect 1 bubble.",
  ]

  second_turn: List<Text> = [
    "The Nursery · turn 2 of 18",
    "13 to go · 4 bubbles",
    "13 to go · 4 bubbles",
  ]
  tab.click("Undo")
  expect position(tab) == second_turn
  tab.reload()
  expect position(tab) == second_turn
}

test "a trim counts even if the page is reloaded during its gust" {
  set_time_limit(3m)
  tab = open_third_turn()
  click(tab, 3, 6)
  expect tab.texts(css("#headline")) == ["You sail 1 cell and collect 1 bubble."]
  tab.reload()
  wait_for_turn(tab)
  expect position(tab)
    == ["The Nursery · turn 4 of 18", "11 to go · 7 bubbles", "12 to go · 6 bubbles"]
}

test "a trim that's only lined up isn't kept" {
  set_time_limit(3m)
  tab = open_third_turn()
  third_turn = tab.screen()
  tap(tab, 3, 6)
  expect tab.is_visible("Add it")
  tab.reload()
  wait_for_turn(tab)
  expect tab.screen() == third_turn
}

type Step = trim | undo | restart | choose

// The race as the player finds it, once the rival has trimmed.
fn after_rival(take race: Race, voyage: Voyage) -> Race {
  expect race.trim_rival(race.plan(voyage.rival).trim)
  race
}

test "whatever the player does, a page that's reloaded goes on like one that never is" {
  set_time_limit(5m)
  var rng = random.new(each(1, 2))
  (reloaded, untouched) = (open_game(), open_game(browser: "another"))
  tabs = [reloaded, untouched]
  var steps = List.filled(6, Step.trim) + [Step.undo, :undo, :restart, :choose]
  rng.shuffle(edit steps)

  // The turns so far, from which to pick trims that are allowed.
  var voyage = Voyage.nursery
  var turns: List<Race> = [after_rival(voyage.race(0), voyage)]
  for step in [Step.trim] + steps {
    match step {
      :trim => {
        var race = copy turns[turns.size - 1]
        trim = rng.choice(allowed_trims(race.sea, :player)) else panic("the player has room")
        expect race.sail(trim) is not none
        turns.push(after_rival(race, voyage))
        for tab in tabs { make_trim(tab, trim) }
      }
      :undo | :restart if turns.size == 1 => continue
      :undo => {
        _ = turns.pop()
        for tab in tabs { tab.click("Undo") }
      }
      :restart => {
        turns.truncate(1)
        for tab in tabs { tab.click("Restart") }
      }
      :choose => {
        voyage = voyage.next()
        turns = [after_rival(voyage.race(0), voyage)]
        for tab in tabs { choose(tab, voyage) }
      }
    }

    if rng.chance(0.5) { wait_for_turn(reloaded) }
    reloaded.reload()
    for tab in tabs { wait_for_turn(tab) }
    expect reloaded.screen() == untouched.screen()
  }
}
