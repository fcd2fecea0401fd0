import ./chart { cell_at }
import ./helpers { gate }
import ./trim { Trim }
import ./wind { Wind }

test "Gate begins as the ticket says" {
  var race = gate().race() else panic("it has no fault")
  expect race.forecast() == [
    Wind { heading: :north_east, force: :breeze },
    Wind { heading: :east, force: :breeze },
    Wind { heading: :east, force: :gale },
  ]
  plan = race.plan(gate().rival)
  expect plan.trim == Trim.add(cell_at(4, 2)) and plan.shapes_tried == 21
  expect race.trim_rival(plan.trim)
  expect (race.sea.distance_to_food(:player), race.sea.distance_to_food(:rival)) == (19, 16)
}

test "a name is one trimmed line of 1 to 24 characters" {
  expect Name.of(each("a", "🐌".repeat(24), "two  spaces")) is not none
  expect Name.of(each("", "a".repeat(25), " a", "a\u{a0}", "a\nb")) is none
}
