import ./chart { cell_at }
import ./sketch { sea_from }

const gale = Wind { heading: :east, force: :gale }

// Each snail has a channel to itself, and adds a bubble astern.
fn after_a_turn(player: Str, rival: Str, turns: Size) -> Race {
  var race = Race(sea_from("{player}\n~\n{rival}"), List.filled(turns, gale))
  expect race.trim_rival(:add(cell_at(0, 2)))
  expect race.sail(:add(cell_at(0, 0))) is not none
  race
}

test "the first snail on the food wins, and two that arrive together tie" {
  expect after_a_turn(". P *", ". R . *", 5).outcome() == :won
  expect after_a_turn(". P . *", ". R *", 5).outcome() == :lost
  expect after_a_turn(". P *", ". R *", 5).outcome() == :tied
}

test "a bubble on the food isn't enough" {
  expect after_a_turn(". P p *", ". R . *", 5).outcome() is none
}

test "at sunset the nearer snail wins, and nobody trims again" {
  var race = after_a_turn(". P . *", ". R . . *", 1)
  expect race.outcome() == :won and race.forecast().is_empty()
  expect not race.trim_rival(:add(cell_at(0, 2)))
}

test "each snail trims once in a turn, the rival first, and can't pass" {
  var race = Race(sea_from(". P . . R . . *"), [gale])
  expect race.sail(:add(cell_at(0, 0))) is none
  expect not race.trim_rival(none)
  expect race.trim_rival(:add(cell_at(3, 0)))
  expect not race.trim_rival(:add(cell_at(5, 0)))
  expect race.sail(none) is none
}

test "a snail that's hemmed in goes without a trim" {
  var race = Race(sea_from("P # R # *"), [gale])
  expect race.trim_rival(none) and race.sail(none) is not none
}
