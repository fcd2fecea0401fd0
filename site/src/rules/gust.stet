// One turn's wind, which moves both rafts a step at a time.
import ./hex { Heading }
import ./sea { Sea, Side, Step }
import ./wind { Wind }

// What happened in one moment of a gust. A raft whose course has run out takes no step.
pub type Beat = steps(player: Step?, rival: Step?) | shove(by: Side) | lull

// Calls `watch` after each beat. The wind drops as soon as a snail reaches the food.
pub fn blow(edit sea: Sea, wind: Wind, watch: fn(Beat, Sea)) {
  (player_course, rival_course) = (wind.course(sea.player), wind.course(sea.rival))

  // A loose bubble may be picked up, and another be pinched off in its place. So this keeps only
  // the cells that have held a loose one after every beat.
  var undisturbed = copy sea.loose
  for i in 0..max(player_course.size, rival_course.size) {
    (player_heading, rival_heading) = (player_course.get(i), rival_course.get(i))
    (player, rival) = step_both(edit sea, player_heading, rival_heading)
    watch(:steps(player, rival), sea)
    undisturbed.retain(bubble => sea.loose.has(bubble))
    if player == :blocked and shove(edit sea, :player, player_course[i]) {
      watch(:shove(:player), sea)
    } else if rival == :blocked and shove(edit sea, :rival, rival_course[i]) {
      watch(:shove(:rival), sea)
    }

    if sea.has_feeder() { return }
    undisturbed.retain(bubble => sea.loose.has(bubble))
  }

  // Bubbles that have only just been pinched off don't stick straight back on.
  torn = sea.loose.filter(bubble => not undisturbed.has(bubble))
  sea.collect(:rival, torn)
  sea.collect(:player, torn)
  watch(:lull, sea)
}

// The rival gets a cell that both are heading for. If the player is in its way, it tries again once
// the player has had the chance to sail on. Rafts that block each other's step the same way are
// hooked, and take it together.
fn step_both(edit sea: Sea, player_heading: Heading?, rival_heading: Heading?) -> (Step?, Step?) {
  // Rafts that are blown the same way, with clear water ahead, never hold each other up.
  claim if player_heading is some(way) and rival_heading == way and not (old sea).is_jammed(way) {
    result == (:moved, :moved) and every side: Side {
      sea.raft(side).snail() == (old sea).raft(side).snail().toward(way)
    }
  }

  var rival = step_if_any(edit sea, :rival, rival_heading)
  player = step_if_any(edit sea, :player, player_heading)
  are_hooked = player == :blocked and rival == :blocked and player_heading == rival_heading
  if are_hooked and player_heading is some(heading) and sea.step_together(heading) {
    return (:moved, :moved)
  }

  if rival == :blocked { rival = step_if_any(edit sea, :rival, rival_heading) }
  (player, rival)
}

fn step_if_any(edit sea: Sea, side: Side, heading: Heading?) -> Step? {
  sea.step(side, try heading)
}

// A raft that has been blocked by a smaller one pushes it along, and follows if that makes room. If
// it's in the smaller one's way too, they're hooked, and go together.
fn shove(edit sea: Sea, side: Side, heading: Heading) -> Bool {
  spec is_bigger = (old sea).raft(side).size() > (old sea).raft(side.other()).size()
  claim if not is_bigger { not result and identical(sea, old sea) }

  // In clear water, a smaller raft never pins a bigger one.
  claim if is_bigger and not (old sea).has_feeder() and not (old sea).is_jammed(heading) {
    result and every either: Side {
      sea.raft(either).snail() == (old sea).raft(either).snail().toward(heading)
    }
  }

  if sea.has_feeder() or sea.raft(side).size() <= sea.raft(side.other()).size() { return false }
  match sea.step(side.other(), heading) {
    :moved => {
      _ = sea.step(side, heading)
      true
    }
    :blocked => sea.step_together(heading)
    :aground => false
  }
}
