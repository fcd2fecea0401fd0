// Spreads a passage out over time, so that it can be watched.
import ./rules/passage { Leg, Passage }

// The new shape shows for a moment before the wind takes it.
const seconds_before = 0.3
const seconds_per_leg = 0.34
const seconds_after = 0.25

pub data Replay { passage: Passage, legs: List<Leg> }

// A raft that's stuck is shown bumping once, and not for each step that it misses.
pub fn Replay.new(take passage: Passage) -> Replay {
  var legs = List<Leg>()
  for leg in passage.legs {
    is_repeat = leg.before == leg.after and legs.last()?.before == leg.after
    if not is_repeat { legs.push(leg) }
  }

  Replay { passage, legs }
}

pub fn start_of_leg(index: Int) -> F64 { seconds_before + F64(index) * seconds_per_leg }

pub fn Replay.duration(self) -> F64 { start_of_leg(@legs.size) + seconds_after }

// The leg that's under way, and how much of it is done, from 0 to 1.
pub fn Replay.at(self, seconds: F64) -> (Leg, F64) {
  legs_done = (seconds - seconds_before) / seconds_per_leg
  index = legs_done.floor().to_int_clamped(0, @legs.size - 1)
  (@legs[index], (legs_done - F64(index)).clamp(0.0, 1.0))
}
