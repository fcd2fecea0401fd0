// Where a race is sailed.
import ./own_lagoon { OwnLagoon }
import ./race { Race }
import ./search { Skill }
import ./voyage { Voyage }
import ./weather { WeatherNumber }

pub type Venue = voyage(Voyage) | own(OwnLagoon)

pub fn Venue.title(self) -> Text {
  match self {
    :voyage(voyage) => voyage.title
    :own(lagoon) => lagoon.name
  }
}

pub fn Venue.rival(self) -> Skill {
  match self {
    :voyage(voyage) => voyage.rival
    :own(lagoon) => lagoon.rival
  }
}

// Returns none for a lagoon that has a fault.
pub fn Venue.race(self, luck: Int) -> Race? {
  match self {
    :voyage(voyage) => voyage.race(luck)
    :own(lagoon) => lagoon.race()
  }
}

// The start of a race here, as the player might have charted it. Only open water depends on `luck`.
pub fn Venue.charted(self, luck: WeatherNumber) -> OwnLagoon {
  match self {
    :voyage(voyage) => OwnLagoon {
      name: voyage.title,
      weather: voyage.weather_number(luck),
      rival: voyage.rival,
      survey: voyage.survey(luck),
    }
    :own(lagoon) => lagoon
  }
}
