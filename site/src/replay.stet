// Spreads a passage out over time, so that it can be watched.
import ./incident { Incident, incidents_in }
import ./rules/passage { Leg, Passage }
import ./rules/sea { Side }

// The new shape shows for a moment before the wind takes it.
const seconds_before = 0.3
const seconds_per_leg = 0.34
const seconds_after = 0.15

pub const seconds_per_incident = 0.95

pub data Cue { seconds: F64, incident: Incident }
pub data Replay { passage: Passage, legs: List<Leg>, cues: List<Cue> }

// A raft that's stuck is shown bumping once, and not for each step that it misses.
pub fn Replay.new(take passage: Passage) -> Replay {
  var legs = List<Leg>()
  var cues = List<Cue>()
  for index, leg in passage.legs {
    for incident in Side.all.flat_map(side => incidents_in(passage, index, side)) {
      if cues.all(cue => cue.incident != incident) {
        cues.push(Cue { seconds: start_of_leg(legs.size), incident })
      }
    }

    is_repeat = leg.before == leg.after and legs.last()?.before == leg.after
    if not is_repeat { legs.push(leg) }
  }

  Replay { passage, legs, cues }
}

fn start_of_leg(index: Int) -> F64 { seconds_before + F64(index) * seconds_per_leg }

pub fn Replay.duration(self) -> F64 {
  last_splash = @cues.map(cue => cue.seconds + seconds_per_incident).last() else 0.0
  max(start_of_leg(@legs.size) + seconds_after, last_splash)
}

// The leg that's under way, and how much of it is done, from 0 to 1.
pub fn Replay.at(self, seconds: F64) -> (Leg, F64) {
  legs_done = (seconds - seconds_before) / seconds_per_leg
  index = legs_done.floor().to_int_clamped(0, @legs.size - 1)
  (@legs[index], (legs_done - F64(index)).clamp(0.0, 1.0))
}
