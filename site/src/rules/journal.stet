// A race, written down as its start and its trims. The only way from a journal to a position is to
// play those trims by the rules, so no journal can give one that breaks them.
import json { Json }
import ./fault { fault_in }
import ./own_lagoon { OwnLagoon }
import ./race { Race }
import ./search { Plan }
import ./trim { Trim }
import ./venue { Venue }
import ./voyage { Voyage }
import ./weather { WeatherNumber }

// Open Water's luck is also its weather number, which a copy of it has to be able to hold.
pub type Luck = WeatherNumber

// The rival's plans are written down too, since a whole race of them takes too long to think again.
pub data Turn { rivals_plan: Plan, players_trim: Trim? }

// `rivals_plan` is for the turn that follows `turns`, and is none until the rival has trimmed.
// The venue takes two fields, so that a voyage is written just as it was before there were others,
// and the races that were kept then still match their checksums.
pub data Journal {
  voyage: Voyage? = none,
  lagoon: OwnLagoon? = none,
  luck: Luck,
  turns: List<Turn> = [],
  rivals_plan: Plan? = none,
} where (voyage is none) != (lagoon is none)

pub Journal is Json

pub fn Journal.new(venue: Venue, luck: Luck) -> Journal {
  claim result.venue() == venue and result.turns.is_empty()

  match venue {
    :voyage(voyage) => Journal { voyage, luck }
    :own(lagoon) => Journal { lagoon, luck }
  }
}

pub fn Journal.venue(self) -> Venue {
  if @lagoon is some(lagoon) { return :own(lagoon) }
  :voyage(@voyage else panic("a journal has one or the other"))
}

// Returns none if the lagoon has a fault, or the race would refuse any of the trims.
pub fn Journal.race(self) -> Race? {
  claim if result is some(race) {
    race.turns_played == @turns.size and (race.to_trim == :player) == (@rivals_plan is not none)
  }

  claim if result is not none and @lagoon is some(lagoon) { fault_in(lagoon.survey) is none }

  // A voyage never has fog, and a lagoon has its own from start to end.
  claim if result is some(race) {
    race.is_foggy == (@lagoon is some(lagoon) and lagoon.is_foggy)
  }

  var played = try @venue().race(@luck)
  for turn in @turns {
    if not played.trim_rival(turn.rivals_plan.trim) { return none }
    if played.sail(turn.players_trim) is none { return none }
  }

  if @rivals_plan is some(plan) and not played.trim_rival(plan.trim) { return none }
  played
}

pub fn Journal.can_go_on(self) -> Bool { @race() is some(race) and not race.is_over() }

// Whether the player has anything to lose by leaving.
pub fn Journal.is_under_way(self) -> Bool {
  claim if @race() is some(race) { result == (race.turns_played > 0 and race.outcome() is none) }

  not @turns.is_empty() and @can_go_on()
}

pub fn Journal.with_rivals_plan(self, plan: Plan) -> Journal {
  Journal { ..self, rivals_plan: plan }
}

pub fn Journal.with_players_trim(self, players_trim: Trim?) -> Journal {
  rivals_plan = @rivals_plan else panic("the rival trims first")
  Journal { ..self, turns: @turns + [Turn { rivals_plan, players_trim }], rivals_plan: none }
}

// Goes back to just before the player's last trim, if there is one.
pub fn Journal.undone(self) -> Journal? {
  last = try @turns.last()
  Journal { ..self, turns: @turns[..@turns.size - 1], rivals_plan: last.rivals_plan }
}

// Undo takes back the player's trim and any answer to it, and nothing else.
pub proof fn undo_takes_back_one_turn(journal: Journal, trim: Trim?, answer: Plan) {
  claim if journal.with_players_trim(trim) returns trimmed {
    trimmed.undone() == journal and trimmed.with_rivals_plan(answer).undone() == journal
  }
}

// Each browser has its own luck, which makes no difference to a race in a player's lagoon.
pub proof fn luck_has_no_part(lagoon: OwnLagoon, luck: Luck, other: Luck) {
  claim if Venue.own(lagoon).race(luck) returns race
      and Venue.own(lagoon).race(other) returns others {
    race == others
  }
}
