import random
import ./chart { cell_at }
import ./helpers { gate, random_survey, survey_of }
import ./journal { Journal }
import ./sealed { seal, unseal }
import ./trim { Trim, allowed_trims }
import ./wind { Wind }

test "a lagoon's weather number, rival and reefs set its first winds, trim and distances" {
  var race = gate().race() else panic("it has no fault")
  expect race.forecast() == [
    Wind { heading: :north_east, force: :breeze },
    Wind { heading: :east, force: :breeze },
    Wind { heading: :east, force: :gale },
  ]
  plan = race.plan(gate().rival)
  expect plan.trim == Trim.add(cell_at(4, 2)) and plan.shapes_tried == 21
  expect race.trim_rival(plan.trim)
  expect (race.sea.distance_to_food(:player), race.sea.distance_to_food(:rival)) == (19, 16)
}

test "a name is one trimmed line of 1 to 24 characters" {
  expect Name.of(each("a", "🐌".repeat(24), "two  spaces")) is not none
  expect Name.of(each("", "a".repeat(25), " a", "a\u{a0}", "a\nb")) is none
}

test "any lagoon with no fault can be raced to its end, and is kept at every turn" (
  seed: Int,
  weather: WeatherNumber,
  is_foggy: Bool,
) {
  set_time_limit(2m)
  var rng = random.new(seed)
  var lagoon = OwnLagoon {
    name: "Any",
    weather,
    rival: :dozy,
    survey: random_survey(edit rng),
    is_foggy,
  }

  while lagoon.race() is none { lagoon.survey = random_survey(edit rng) }

  var journal = Journal(:own(lagoon), 0), race = lagoon.race() else panic("it has no fault")
  expect not race.is_over() and survey_of(race.sea) == lagoon.survey
  while not race.is_over() {
    expect unseal(seal(journal)) == journal
    plan = race.plan(lagoon.rival)
    expect race.trim_rival(plan.trim)
    trim = rng.choice(allowed_trims(race.sea, :player))
    expect race.sail(trim) is not none
    journal = journal.with_rivals_plan(plan).with_players_trim(trim)
  }

  expect journal.race() == race
}

test "with the same trims, a race in fog has the same winds and gusts as one without" (
  seed: Int,
  weather: WeatherNumber,
  rival: Skill,
) {
  set_time_limit(2m)
  var rng = random.new(seed)
  lagoon = OwnLagoon { ..gate(), weather }
  var clear = lagoon.race() else panic("it has no fault")
  var foggy = OwnLagoon { ..lagoon, is_foggy: true }.race() else panic("it has no fault")
  while not clear.is_over() {
    expect foggy.forecast() == clear.forecast()[..1]
    expect foggy.winds_in_fog() == clear.forecast().size - 1
    plan = foggy.plan(rival)
    expect foggy.trim_rival(plan.trim) and clear.trim_rival(plan.trim)
    trim = rng.choice(allowed_trims(clear.sea, :player))
    expect foggy.sail(trim) == clear.sail(trim)
  }

  expect foggy.outcome() == clear.outcome()
}
