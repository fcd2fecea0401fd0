// A lagoon as it stands in the chart room, with any faults that it has.
import json { Json }
import unicode
import ./fault { Finding, fault_in }
import ./own_lagoon { Name, OwnLagoon }
import ./search { Skill }
import ./survey { Survey }
import ./weather { WeatherNumber }

// The name and the weather are just as they were typed.
pub data Draft { name: Text, weather: Text, rival: Skill, survey: Survey, is_foggy: Bool = false }
pub Draft is Json

pub fn Draft.of(lagoon: OwnLagoon) -> Draft {
  Draft {
    name: lagoon.name,
    weather: "{lagoon.weather}",
    rival: lagoon.rival,
    survey: lagoon.survey,
    is_foggy: lagoon.is_foggy,
  }
}

pub fn Draft.trimmed_name(self) -> Name? { Name.of(unicode.trim(@name)) }

pub fn Draft.weather_number(self) -> WeatherNumber? {
  WeatherNumber.of(try unicode.trim(@weather).parse_digits(10))
}

pub fn Draft.first_fault(self) -> Finding? {
  if @trimmed_name() is none or @weather_number() is none {
    return Finding { fault: :bad_name_or_weather }
  }

  fault_in(@survey)
}

// Returns none if the draft has a fault.
pub fn Draft.lagoon(self) -> OwnLagoon? {
  claim (result is none) == (@first_fault() is not none)
  claim if result is some(lagoon) {
    lagoon.survey == @survey and lagoon.rival == @rival and lagoon.is_foggy == @is_foggy
  }

  if @first_fault() is not none { return none }
  OwnLagoon {
    name: try @trimmed_name(),
    weather: try @weather_number(),
    rival: @rival,
    survey: @survey,
    is_foggy: @is_foggy,
  }
}
