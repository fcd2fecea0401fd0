import ./fault { Fault }
import ./helpers { gate, nursery_with }
import ./journal { Luck }
import ./venue { Venue }
import ./voyage { Voyage }

test "a copy of a voyage is the same race, against the same rival" (voyage: Voyage, luck: Luck) {
  lagoon = Draft.of(Venue.voyage(voyage).charted(luck)).lagoon() else panic("a voyage has no fault")
  expect lagoon.race() == voyage.race(luck)
  expect lagoon.rival == voyage.rival and lagoon.name == voyage.title and not lagoon.is_foggy
}

test "a lagoon's draft is that lagoon, with or without fog" {
  lagoon = OwnLagoon { ..gate(), is_foggy: each(false, true) }
  expect Draft.of(lagoon).lagoon() == lagoon
}

test "the name and the weather are trimmed" {
  draft = Draft { ..Draft.of(gate()), name: " Gate\u{3000}", weather: " 010 " }
  expect draft.lagoon() == gate()
}

test "a bad name or weather number is the first fault" {
  var draft = Draft.of(gate())
  draft.weather = each("0", "999999999")
  expect draft.first_fault() is none

  draft.survey = nursery_with(:food, [(16, 6)])
  if each(true, false) {
    draft.name = each("", "   ", "x".repeat(25))
  } else {
    draft.weather = each("", "1000000000", "-1", "+1", "1.5", "1e3", "9".repeat(30))
  }

  expect draft.first_fault() == Finding { fault: Fault.bad_name_or_weather }
    and draft.lagoon() is none
}
