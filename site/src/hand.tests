import ./rules/chart { cell_at }
import ./rules/sketch { sea_from }

fn at(column: Int) -> Cell { cell_at(column, 0) }

test "the rings are for a new bubble, until one is picked up" {
  sea = sea_from(". P p . R")
  var hand = Hand()
  expect hand.berths(sea) == [at(0), at(3)]
  hand.press_on(at(2), sea)
  expect hand.berths(sea) == [at(0)]
}

expect Hand().berths(sea_from(". P p p p p p . R")).is_empty()

test "pressing another bubble picks that one up, and pops neither" {
  sea = sea_from("p P p . R")
  var hand = Hand()
  for column in [0, 2] {
    hand.aim_at(at(column))
    hand.press_on(at(column), sea)
    expect hand.release(sea) is none and hand.held == at(column)
  }
}

test "a release chooses nothing if its press was elsewhere" {
  sea = sea_from(". P . . R")
  var hand = Hand()
  hand.aim_at(at(0))
  expect hand.release(sea) is none
  hand.press_on(at(0), sea)
  hand.aim_at(at(2))
  expect hand.release(sea) is none
}
