import random
import ./sea { Sea, Side }
import ./trim { Trim, allowed_trims }

test "every charted voyage can be won" {
  set_time_limit(5m)
  voyage = each(Voyage.all.filter(it => it != :open_water))
  var race = voyage.race(0)
  while not race.is_over() {
    expect race.trim_rival(race.plan(voyage.rival).trim)
    expect race.sail(race.plan(:canny).trim) is not none
  }

  expect race.outcome() == :won and race.sea.is_feeding(:player)
}

test "both snails start level, with a way to the food" (voyage: Voyage, luck: Int) {
  sea = voyage.race(luck).sea
  expect sea.distance_to_food(:player) == sea.distance_to_food(:rival)
  expect sea.distance_to_food(:player) <= 18
  expect sea.player.size() == 3 and sea.rival.size() == 3
}

test "open water has new reefs and weather each time, and a charted voyage never does" {
  voyage = each(Voyage.all)
  (one, another) = (voyage.race(1), voyage.race(2))
  if voyage == :open_water {
    expect one.sea.chart != another.sea.chart and one.forecast() != another.forecast()
  } else {
    expect one == another
  }
}

expect Voyage.all.map(voyage => voyage.next())
  == [:teeth, :narrows, :atoll, :crown, :open_water, :open_water]

fn bubble_count(sea: Sea) -> Int {
  bubbles = sea.player.bubbles + sea.rival.bubbles + sea.loose
  expect Set.of(bubbles).size == bubbles.size
  bubbles.size
}

fn growth(trim: Trim?) -> Int {
  match trim {
    some(:add(_)) => 1
    some(:pop(_)) => -1
    else => 0
  }
}

test "in a race of random trims, only adding and popping change how many bubbles there are" (
  voyage: Voyage,
  luck: Int,
) {
  set_time_limit(2m)
  var rng = random.new(luck)
  var race = voyage.race(luck)
  var expected = bubble_count(race.sea)
  while not race.is_over() {
    trim = rng.choice(allowed_trims(race.sea, race.to_trim))
    match race.to_trim {
      :rival => expect race.trim_rival(trim)
      :player => expect race.sail(trim) is not none
    }

    expected += growth(trim)
    expect bubble_count(race.sea) == expected
  }
}
