// The races on offer. Each has its own lagoon, weather and rival.
import random
import ./chart { column_of, columns }
import ./fault { most_loose }
import ./race { Race }
import ./sea { Sea }
import ./search { Skill }
import ./sketch { sea_from }
import ./weather

pub const turns_to_sunset = 18

pub table Voyage | title: Str    | rival: Skill | weather_seed: Int | blurb: Str {
  nursery        | "The Nursery" | :dozy        | 8                 | "A short run, with one rock to miss."
  teeth          | "The Teeth"   | :keen        | 10                | "Scattered coral bites at a wide sail."
  narrows        | "The Narrows" | :canny       | 6                 | "One gap, and you both want it."
  atoll          | "The Atoll"   | :canny       | 12                | "Go round the ring, or raid it for foam."
  crown          | "The Crown"   | :cunning     | 2                 | "The food lies behind a gate of reefs."
  open_water     | "Open Water"  | :cunning     | 0                 | "New reefs and new weather every time."
}

const nursery: Str = embed "lagoons/nursery.txt"
const teeth: Str = embed "lagoons/teeth.txt"
const narrows: Str = embed "lagoons/narrows.txt"
const atoll: Str = embed "lagoons/atoll.txt"
const crown: Str = embed "lagoons/crown.txt"
const open_water: Str = embed "lagoons/open_water.txt"

// Only open water depends on `luck`. The other voyages are puzzles, which are the same each time.
pub fn Voyage.race(self, luck: Int) -> Race {
  // No luck brings more loose bubbles than the chart room allows in a copy.
  claim if self == :open_water { result.sea.loose.size <= 24 }

  sea = match self {
    :nursery => sea_from(nursery)
    :teeth => sea_from(teeth)
    :narrows => sea_from(narrows)
    :atoll => sea_from(atoll)
    :crown => sea_from(crown)
    :open_water => thinned(sea_from(scattered(open_water, luck)))
  }

  Race(sea, weather.winds(@weather_number(luck), turns_to_sunset))
}

pub fn Voyage.weather_number(self, luck: Int) -> Int {
  if self == :open_water { luck } else { @weather_seed }
}

// Open water is last, and follows itself.
pub fn Voyage.next(self) -> Voyage { Voyage.all.get(Int(self) + 1) else self }

// Strews reefs and foam over the middle of a lagoon, the same to north and south. Reefs go only on
// even rows, so they can never wall off the food.
fn scattered(sketch: Str, seed: Int) -> Text {
  lines = sketch.lines()
  var strewn = ""
  for row, line in lines {
    var rng = random.stream(seed, min(row, lines.size - 1 - row))
    for column, mark in line.words().list() {
      is_free = mark == "." and 5 <= column <= 17
      if is_free and row % 2 == 0 and rng.chance(0.09) {
        strewn.add("# ")
      } else if is_free and rng.chance(0.04) {
        strewn.add("o ")
      } else {
        strewn.add("{mark} ")
      }
    }

    strewn.add("\n")
  }

  strewn
}

// Clears any foam that's over the limit. It goes from the east, a whole column at a time, so north
// and south stay alike.
fn thinned(take sea: Sea) -> Sea {
  claim if sea.loose.size <= 24 { result == sea }

  if sea.loose.size <= most_loose { return sea }
  var loose = copy sea.loose, column = columns
  while loose.size > most_loose {
    column -= 1
    loose.retain(cell => column_of(cell) < column)
  }

  Sea.of(sea.chart, sea.player, sea.rival, loose) else panic("it has only lost some foam")
}
