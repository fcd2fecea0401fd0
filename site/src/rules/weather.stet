// Deals the winds for a race.
import random { Rng }
import ./hex { Heading }
import ./wind { Force, Wind }

pub const kinds_of_weather = 1_000_000_000

// Each of these always brings the same winds.
pub type WeatherNumber = Int where 0 <= it < kinds_of_weather

const headwinds: List<Heading> = [:north_west, :west, :south_west]

pub fn winds(seed: Int, count: Size) -> List<Wind> {
  var rng = random.new(seed)
  var dealt = List<Wind>()
  while dealt.size < count { dealt.append(spell(edit rng)) }
  dealt[..count]
}

// Four fair winds and then a foul one. Shuffling a fixed hand, and not rolling dice, means that no
// race is blown all to one shore.
fn spell(edit rng: Rng) -> List<Wind> {
  var headings: List<Heading> = [:east, :east, :north_east, :south_east]
  var forces: List<Force> = [:light, :light, :breeze, :breeze, :gale]
  rng.shuffle(edit headings)
  rng.shuffle(edit forces)
  headings.push(headwinds[rng.below(headwinds.size)])
  List.filled_by(headings.size, i => Wind { heading: headings[i], force: forces[i] })
}
