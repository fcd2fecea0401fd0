// A lagoon that a player has charted, with all that its race depends on.
import unicode
import ./fault { fault_in, sea_in }
import ./race { Race }
import ./search { Skill }
import ./survey { Survey }
import ./voyage { turns_to_sunset }
import ./weather

pub type Name = Text
  where 1 <= it.char_count() <= 24 and unicode.trim(it) == it and not it.has('\n')

pub type WeatherNumber = Int where 0 <= it <= 999_999_999

pub data OwnLagoon { name: Name, weather: WeatherNumber, rival: Skill, survey: Survey }

// Returns none if the lagoon has a fault.
pub fn OwnLagoon.race(self) -> Race? {
  claim (result is none) == (fault_in(@survey) is not none)

  if fault_in(@survey) is not none { return none }
  Race(sea_in(@survey), weather.winds(@weather, turns_to_sunset))
}
