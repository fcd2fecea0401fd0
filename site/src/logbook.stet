// The player's quickest win on each voyage, and in each lagoon, which the browser keeps.
import json { Json }
import storage
import ./rules/journal { Journal }
import ./rules/own_lagoon { OwnLagoon }
import ./rules/packed { signature }
import ./rules/venue { Venue }
import ./rules/voyage { Voyage }

// A key is a voyage's name or a lagoon's signature, which is far longer than any of those.
data Logbook { fewest_turns: Map<Text, Int> = Map() }
Logbook is Json

live saved = storage.slot("logbook", Logbook {})

const voyages_by_signature = Map.of(
  Voyage.all.filter(voyage => voyage != :open_water),
  voyage => (signature(Venue.voyage(voyage).charted(0)), voyage),
)

pub fn fewest_turns(voyage: Voyage) -> Int? { @saved.value.fewest_turns.get(voyage.name) }

// An unchanged copy of a voyage has that voyage's win, even one from before there were signatures.
pub fn fewest_turns_in(lagoon: OwnLagoon) -> Int? {
  key = signature(lagoon)
  var wins: List<Int?> = [@saved.value.fewest_turns.get(key)]
  if voyages_by_signature.get(key) is some(voyage) { wins.push(fewest_turns(voyage)) }
  wins.filter_map(turns => turns).min()
}

pub fn record_win(journal: Journal, turns: Int) {
  var keys: List<Text> = [signature(journal.venue().charted(journal.luck))]
  if journal.voyage is some(voyage) { keys.push(voyage.name) }
  @saved.change(
    it => for key in keys {
      it.fewest_turns[key] = min(turns, it.fewest_turns.get(key) else turns)
    }
  )
}

pub fn first_not_won() -> Voyage {
  Voyage.all.first_where(voyage => fewest_turns(voyage) is none) else :open_water
}
