import ./chart { cell_at }
import ./helpers { random_positions }
import ./trim { allowed_trims }

test "a journal gives the race that was played, at every point in it" (voyage: Voyage, luck: Luck) {
  set_time_limit(2m)
  for (journal, race) in random_positions(voyage, luck) { expect journal.race() == race }
}

test "a journal gives no race if either snail's trim is on a reef, or is a needless pass" {
  (journal, _) = random_positions(:nursery, 0)[5]
  refused = each(some(Trim.add(cell_at(12, 6))), none)
  var altered = [journal, journal, journal]
  altered[0].turns[0].rivals_plan.trim = refused
  altered[1].turns[1].players_trim = refused
  altered[2].rivals_plan = Plan { trim: refused, shapes_tried: 1 }
  expect altered.all(it => it.race() is none)
}

test "a journal gives no race if it goes on after the end" {
  (journal, race) = random_positions(:nursery, 0).last() else panic("a race has a start")
  trim = allowed_trims(race.sea, :rival).first()
  expect journal.with_rivals_plan(Plan { trim, shapes_tried: 1 }).race() is none
}

expect Journal { voyage: :nursery, luck: 0 }.undone() is none
