import random
import ./chart { cell_at }
import ./helpers { random_sea }
import ./model { Model, listing }
import ./sketch { sea_from }
import ./voyage { Voyage }

const gale = Wind { heading: :east, force: :gale }

// Each snail has a channel to itself, and adds a bubble astern.
fn after_a_turn(player: Str, rival: Str, turns: Size) -> Race {
  var race = Race(sea_from("{player}\n~\n{rival}"), List.filled(turns, gale))
  expect race.trim_rival(:add(cell_at(0, 2)))
  expect race.sail(:add(cell_at(0, 0))) is not none
  race
}

test "the first snail on the food wins, and two that arrive together tie" {
  expect after_a_turn(". P *", ". R . *", 5).outcome() == :won
  expect after_a_turn(". P . *", ". R *", 5).outcome() == :lost
  expect after_a_turn(". P *", ". R *", 5).outcome() == :tied
}

test "a bubble on the food isn't enough" {
  expect after_a_turn(". P p *", ". R . *", 5).outcome() is none
}

test "at sunset the nearer snail wins, and nobody trims again" {
  var race = after_a_turn(". P . *", ". R . . *", 1)
  expect race.outcome() == :won and race.forecast().is_empty()
  expect not race.trim_rival(:add(cell_at(0, 2)))
}

const breeze = Wind { heading: :east, force: :breeze }

// In a breeze, the rival can gain either a cell or two loose bubbles.
const cell_or_bubbles = """
  o o . R . . *
   ~ ~ ~ . . ~ ~
  ~
   . P . . *
  """

test "in the last turn, the rival takes the cell that wins, and not bubbles that leave it level" {
  var race = Race(sea_from(cell_or_bubbles), [breeze], is_foggy: each(false, true))
  expect race.trim_rival(race.plan(each(Skill.keen, :canny, :cunning)).trim)
  expect race.sail(:add(cell_at(0, 3))) is not none
  expect race.outcome() == :lost
}

test "the rival doesn't take fog for sunset, so it still values bubbles" {
  var race = Race(sea_from(cell_or_bubbles), [breeze, breeze], is_foggy: true)
  expect race.trim_rival(race.plan(each(Skill.keen, :canny, :cunning)).trim)
  expect race.sea.rival.size() == 4
}

test "fog hides all but this turn's wind, and there's none to hide after sunset" {
  (turns, hidden) = each((1, 0), (2, 1), (3, 2), (18, 2))
  (sea, winds) = (sea_from(cell_or_bubbles), [gale] + List.filled(turns - 1, breeze))
  race = Race(sea, winds, is_foggy: true)
  expect race.forecast() == [gale] and race.winds_in_fog() == hidden
  expect Race(sea, winds).winds_in_fog() == 0
}

test "in fog, no rival's plan depends on a later wind" (seed: Int, winds: [Wind; 3], skill: Skill) {
  set_time_limit(2m)
  var rng = random.new(seed)
  sea = random_sea(edit rng, :rich)
  expect Race(sea, winds, is_foggy: true).plan(skill)
    == Race(sea, [winds[0], gale, gale], is_foggy: true).plan(skill)
}

test "in fog, the cunning rival has no more to go on than the canny one" (seed: Int, wind: Wind) {
  set_time_limit(2m)
  var rng = random.new(seed)
  race = Race(random_sea(edit rng, :rich), [wind, gale, gale], is_foggy: true)
  expect race.plan(:cunning) == race.plan(:canny)
}

test "each snail trims once in a turn, the rival first, and can't pass" {
  var race = Race(sea_from(". P . . R . . *"), [gale])
  expect race.sail(:add(cell_at(0, 0))) is none
  expect not race.trim_rival(none)
  expect race.trim_rival(:add(cell_at(3, 0)))
  expect not race.trim_rival(:add(cell_at(5, 0)))
  expect race.sail(none) is none
}

test "a snail that's hemmed in goes without a trim" {
  var race = Race(sea_from("P # R # *"), [gale])
  expect race.trim_rival(none) and race.sail(none) is not none
}

// Plays random trims in both the race and the model, until a snail feeds or the sun sets.
fn expect_same_as_model(take race: Race, turns_to_sunset: Int, edit rng: random.Rng) {
  var model = Model.of(race.sea)
  for _ in 0..turns_to_sunset {
    expect race.outcome() is none
    wind = race.forecast()[0]
    for side in [Side.rival, :player] {
      trim = rng.choice(allowed_trims(race.sea, side))
      if trim is some(chosen) { expect model.trim(side, chosen) }
      expect if side == :rival { race.trim_rival(trim) } else { race.sail(trim) is not none }
    }

    _ = model.blow(wind)
    expect listing(race.sea) == model.listing()
    if model.has_feeder() { break }
  }

  expect race.is_over() and not race.trim_rival(allowed_trims(race.sea, :rival).first())
  yours = model.distance_to_food(:player) else Int.max_value()
  theirs = model.distance_to_food(:rival) else Int.max_value()
  expect race.outcome()
    == if yours < theirs { :won } else if yours > theirs { :lost } else { :tied }
}

test "a voyage of random trims goes as in the model, and lasts up to 18 turns" (
  voyage: Voyage,
  luck: Int,
) {
  set_time_limit(2m)
  var rng = random.new(luck)
  expect_same_as_model(voyage.race(luck), 18, edit rng)
}

test "a short race in a crowded sea goes as in the model, whatever the winds and the fog" (
  seed: Int,
  winds: [Wind; 4],
  is_foggy: Bool,
) {
  set_time_limit(2m)
  var rng = random.new(seed)
  expect_same_as_model(Race(random_sea(edit rng, :rich), winds, is_foggy), winds.size, edit rng)
}
