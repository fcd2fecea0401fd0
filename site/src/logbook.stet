// The player's quickest win on each voyage, which the browser keeps.
import json { Json }
import storage
import ./rules/voyage { Voyage }

data Logbook { fewest_turns: Map<Text, Int> = Map() }
Logbook is Json

live saved = storage.slot("logbook", Logbook {})

pub fn fewest_turns(voyage: Voyage) -> Int? { @saved.value.fewest_turns.get(voyage.name) }

pub fn record_win(voyage: Voyage, turns: Int) {
  @saved.change(
    it => it.fewest_turns[voyage.name] = min(turns, it.fewest_turns.get(voyage.name) else turns)
  )
}

pub fn first_not_won() -> Voyage {
  Voyage.all.first_where(voyage => fewest_turns(voyage) is none) else :open_water
}
