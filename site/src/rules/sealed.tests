import ./chart { cell_at }
import ./helpers { gate, random_positions }
import ./hex { Cell }
import ./journal { Luck }
import ./trim { Trim }
import ./voyage { Voyage }
import ./own_lagoon { OwnLagoon }

test "a race is read back at every point but its end" (voyage: Voyage, luck: Luck) {
  set_time_limit(2m)
  for (journal, race) in random_positions(voyage, luck) {
    expect unseal(seal(journal)) == if race.is_over() { none } else { some(journal) }
  }
}

test "text that's cut short anywhere, or has any one digit changed, is dropped" {
  set_time_limit(2m)
  text = seal(random_positions(:open_water, 123_456)[5].0)
  for at, byte in text.bytes {
    expect unseal(text[..at]) is none
    if not byte.is_digit() { continue }
    for digit in 0..10 {
      altered = "{text[..at]}{digit}{text[at + 1..]}"
      expect altered == text or unseal(altered) is none
    }
  }
}

test "a bubble on a reef, or far off the chart, is dropped even with the right checksum" {
  far = Cell { q: each(Int.min_value(), Int.max_value()), r: each(8, Int.max_value()) }
  cell = each(cell_at(9, 8), far)
  var journal = copy random_positions(:atoll, 0)[3].0
  expect unseal(seal(journal)) is not none
  journal.turns[0].players_trim =
    each(Trim.add(cell), :pop(cell), :move(cell_at(1, 8), cell), :move(cell, cell_at(3, 8)))
  expect unseal(seal(journal)) is none
}

test "whatever journal was sealed, it's read back just if the rules can play it" (
  journal: Journal,
) {
  is_playable = journal.race() is some(race) and not race.is_over()
  expect unseal(seal(journal)) == if is_playable { some(journal) } else { none }
}

test "a race in a lagoon of one's own is read back, unless that has a fault" {
  var lagoon = gate()
  journal = Journal { lagoon, luck: 5 }
  expect unseal(seal(journal)) == journal
  lagoon.survey = lagoon.survey.painted(cell_at(10, 2), :reef)
  expect unseal(seal(Journal { lagoon, luck: 5 })) is none
}

test "a kept race that has lost its fog is dropped" {
  text = seal(Journal { lagoon: OwnLagoon { ..gate(), is_foggy: true }, luck: 5 })
  expect unseal(text)?.lagoon?.is_foggy == true
  expect unseal(text.replace(`,"is_foggy":true`, "")) is none
}
