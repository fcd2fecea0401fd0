// A lagoon that a player has charted, with all that its race depends on.
import json { Json }
import unicode
import ./chart { column_of }
import ./fault { fault_in }
import ./hex { Cell }
import ./race { Race }
import ./sea { Side }
import ./search { Skill }
import ./survey { Survey, bubble_of }
import ./weather { WeatherNumber }

pub type Name = Text
  where 1 <= it.char_count() <= 24 and unicode.trim(it) == it and not it.has('\n')

pub data OwnLagoon {
  name: Name,
  weather: WeatherNumber,
  rival: Skill,
  survey: Survey,
  is_foggy: Bool = false,
}

// A lagoon with no fog is written just as it was before there was any, so the races that were kept
// then still match their checksums.
pub OwnLagoon is Json { omits_defaults = true }

// Returns none if the lagoon has a fault.
pub fn OwnLagoon.race(self) -> Race? {
  claim (result is none) == (fault_in(@survey) is not none)

  // What a race may begin with, whatever faults are looked for.
  claim if result is some(race) {
    every side: Side {
      race.sea.raft(side).size() <= 6
        and race.sea.chart.can_reach_food(race.sea.raft(side).snail())
        and every bubble in race.sea.loose { not race.sea.raft(side).touches(bubble) }
    }
  }

  claim if result is some(race) { race.sea.loose.size <= 24 }
  claim if result is some(race) {
    every cell: Cell {
      every side: Side {
        if @survey.at(cell) == bubble_of(side) { race.sea.raft(side).has(cell) }
      }
    }
  }

  claim if result is not none {
    (any cell: Cell { @survey.at(cell) == :food }) and every cell: Cell {
      if @survey.at(cell) == :food { column_of(cell) >= 17 }
    }
  }

  if fault_in(@survey) is not none { return none }
  Race.at_start(@survey, @weather, is_foggy: @is_foggy)
}

// In fog, a race has the same start and all of the same winds.
pub proof fn fog_brings_the_same_winds(lagoon: OwnLagoon) {
  claim if lagoon.race() returns clear
      and OwnLagoon { ..lagoon, is_foggy: true }.race() returns foggy {
    if clear is some(race) { foggy == race.in_fog() } else { foggy is none }
  }
}
