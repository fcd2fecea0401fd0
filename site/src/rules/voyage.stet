// The races on offer. Each has its own lagoon, weather and rival.
import ./open_water
import ./race { Race }
import ./search { Skill }
import ./sketch { survey_from }
import ./survey { Survey }
import ./weather { WeatherNumber }

pub table Voyage | title: Str    | rival: Skill | fixed_weather: WeatherNumber? | blurb: Str {
  nursery        | "The Nursery" | :dozy        | 8                             | "A short run, with one rock to miss."
  teeth          | "The Teeth"   | :keen        | 10                            | "Scattered coral bites at a wide sail."
  narrows        | "The Narrows" | :canny       | 6                             | "One gap, and you both want it."
  atoll          | "The Atoll"   | :canny       | 12                            | "Go round the ring, or raid it for foam."
  crown          | "The Crown"   | :cunning     | 2                             | "The food lies behind a gate of reefs."
  open_water     | "Open Water"  | :cunning     | none                          | "New reefs and new weather every time."
}

const nursery: Str = embed "lagoons/nursery.txt"
const teeth: Str = embed "lagoons/teeth.txt"
const narrows: Str = embed "lagoons/narrows.txt"
const atoll: Str = embed "lagoons/atoll.txt"
const crown: Str = embed "lagoons/crown.txt"

// Only open water depends on `luck`. The other voyages are puzzles, which are the same each time.
pub fn Voyage.survey(self, luck: Int) -> Survey {
  match self {
    :nursery => survey_from(nursery)
    :teeth => survey_from(teeth)
    :narrows => survey_from(narrows)
    :atoll => survey_from(atoll)
    :crown => survey_from(crown)
    :open_water => open_water.survey(luck)
  }
}

pub fn Voyage.race(self, luck: Int) -> Race {
  // No luck brings more loose bubbles than the chart room allows in a copy.
  claim if self == :open_water { result.sea.loose.size <= 24 }

  Race.at_start(@survey(luck), @weather_number(luck))
}

pub fn Voyage.weather_number(self, luck: Int) -> Int { @fixed_weather else luck }

// Open water is last, and follows itself.
pub fn Voyage.next(self) -> Voyage { Voyage.all.get(Int(self) + 1) else self }
