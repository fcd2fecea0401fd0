import random
import ./chart { cell_at }
import ./trim { allowed_trims }

// Each position in a race of random trims, from its start to its end, with the journal up to there.
pub fn random_positions(voyage: Voyage, luck: Luck) -> List<(Journal, Race)> {
  var rng = random.new(luck)
  var journal = Journal { voyage, luck }, race = voyage.race(luck)
  var positions: List<(Journal, Race)> = [(journal, race)]
  while not race.is_over() {
    trim = rng.choice(allowed_trims(race.sea, race.to_trim))
    if race.to_trim == :rival {
      expect race.trim_rival(trim)
      journal = journal.with_rivals_plan(Plan { trim, shapes_tried: rng.below(5000) })
    } else {
      expect race.sail(trim) is not none
      journal = journal.with_players_trim(trim)
    }

    positions.push((journal, race))
  }

  positions
}

test "a journal gives the race that was played, at every point in it" (voyage: Voyage, luck: Luck) {
  set_time_limit(2m)
  for (journal, race) in random_positions(voyage, luck) { expect journal.race() == race }
}

test "a journal gives no race if either snail's trim is on a reef, or is a needless pass" {
  (journal, _) = random_positions(:nursery, 0)[5]
  refused = each(some(Trim.add(cell_at(12, 6))), none)
  var altered = [journal, journal, journal]
  altered[0].turns[0].rivals_plan.trim = refused
  altered[1].turns[1].players_trim = refused
  altered[2].rivals_plan = Plan { trim: refused, shapes_tried: 1 }
  expect altered.all(it => it.race() is none)
}

test "a journal gives no race if it goes on after the end" {
  (journal, race) = random_positions(:nursery, 0).last() else panic("a race has a start")
  trim = allowed_trims(race.sea, :rival).first()
  expect journal.with_rivals_plan(Plan { trim, shapes_tried: 1 }).race() is none
}

expect Journal { voyage: :nursery, luck: 0 }.undone() is none
