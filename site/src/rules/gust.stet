// One turn's wind, which moves both rafts a step at a time.
import ./hex { Heading }
import ./raft { Raft }
import ./sea { Sea, Side, Step }
import ./wind { Wind }

// What happened in one moment of a gust. A raft whose course has run out takes no step.
pub type Beat = steps(player: Step?, rival: Step?) | shove(by: Side) | lull

// Calls `watch` after each beat. The wind drops as soon as a snail reaches the food.
pub fn blow(edit sea: Sea, wind: Wind, watch: fn(Beat, Sea)) {
  spec players = wind.course((old sea).player)
  spec rivals = wind.course((old sea).rival)
  claim sea.bubble_count() == (old sea).bubble_count()

  // The rafts are given the steps of their courses in order, and all of them unless a snail feeds.
  claim before step_both(_, player, rival) {
    player == players.get(step_both.calls.size) and rival == rivals.get(step_both.calls.size)
  }

  claim sea.has_feeder() or step_both.calls.size == max(players.size, rivals.size)

  // A raft goes no further than its course and the shoves that it gets, and each shove takes a step
  // of the other's course.
  claim (old sea).player.snail().distance_to(sea.player.snail())
    <= players.size + shoves_by(:rival, shove_either.calls)
  claim (old sea).rival.snail().distance_to(sea.rival.snail())
    <= rivals.size + shoves_by(:player, shove_either.calls)
  claim shoves_by(:player, shove_either.calls) <= players.size
    and shoves_by(:rival, shove_either.calls) <= rivals.size

  // Once a snail feeds, there's no further step and nothing is collected. Nor is there a shove, by
  // the claims of `shove_either`.
  claim before step_both(now, _, _) { (old sea).has_feeder() or not now.has_feeder() }
  claim before Sea.collect(now, _, _) { (old sea).has_feeder() or not now.has_feeder() }

  (player_course, rival_course) = (wind.course(sea.player), wind.course(sea.rival))

  // A loose bubble may be picked up, and another be pinched off in its place. So this keeps only
  // the cells that have held a loose one after every beat.
  var undisturbed = copy sea.loose
  for i in 0..max(player_course.size, rival_course.size) {
    invariant step_both.calls.size == i and ((old sea).has_feeder() or not sea.has_feeder())
    invariant sea.bubble_count() == (old sea).bubble_count()
    invariant (old sea).player.snail().distance_to(sea.player.snail())
      <= min(i, players.size) + shoves_by(:rival, shove_either.calls)
    invariant (old sea).rival.snail().distance_to(sea.rival.snail())
      <= min(i, rivals.size) + shoves_by(:player, shove_either.calls)
    invariant shoves_by(:player, shove_either.calls) <= min(i, players.size)
      and shoves_by(:rival, shove_either.calls) <= min(i, rivals.size)

    (player_heading, rival_heading) = (player_course.get(i), rival_course.get(i))
    (player, rival) = step_both(edit sea, player_heading, rival_heading)
    watch(:steps(player, rival), sea)
    undisturbed.retain(bubble => sea.loose.has(bubble))
    shover =
      shove_either(edit sea, if_blocked(player, player_heading), if_blocked(rival, rival_heading))
    if shover is some(side) {
      watch(:shove(side), sea)
      undisturbed.retain(bubble => sea.loose.has(bubble))
    }

    if sea.has_feeder() { return }
  }

  // Bubbles that have only just been pinched off don't stick straight back on.
  torn = sea.loose.filter(bubble => not undisturbed.has(bubble))
  sea.collect(:rival, torn)
  sea.collect(:player, torn)
  watch(:lull, sea)
}

spec fn shoves_by(side: Side, calls: [CallOf<shove_either>]) -> Int {
  calls.count(call => call.result == some(some(side)))
}

// Whether a snail has gone one cell that way if it `moved`, and has otherwise stayed put.
spec fn goes_by(step: Step?, heading: Heading?, from: Raft, to: Raft) -> Bool {
  (step is none) == (heading is none)
    and to.snail()
      == if step == :moved and heading is some(way) {
        from.snail().toward(way)
      } else {
        from.snail()
      }
}

// The rival gets a cell that both are heading for. If the player is in its way, it tries again once
// the player has had the chance to sail on. Rafts that block each other's step the same way are
// hooked, and take it together.
fn step_both(edit sea: Sea, player_heading: Heading?, rival_heading: Heading?) -> (Step?, Step?) {
  claim sea.bubble_count() == (old sea).bubble_count()
  claim goes_by(result.0, player_heading, (old sea).player, sea.player)
  claim goes_by(result.1, rival_heading, (old sea).rival, sea.rival)

  // Rafts that are blown the same way, with clear water ahead, never hold each other up.
  claim if player_heading is some(way) and rival_heading == way and not (old sea).is_jammed(way) {
    result == (:moved, :moved) and every side: Side {
      sea.raft(side).snail() == (old sea).raft(side).snail().toward(way)
    }
  }

  var rival = step_if_any(edit sea, :rival, rival_heading)
  player = step_if_any(edit sea, :player, player_heading)
  are_hooked = player == :blocked and rival == :blocked and player_heading == rival_heading
  if are_hooked and player_heading is some(heading) and sea.step_together(heading) {
    return (:moved, :moved)
  }

  if rival == :blocked { rival = step_if_any(edit sea, :rival, rival_heading) }
  (player, rival)
}

fn step_if_any(edit sea: Sea, side: Side, heading: Heading?) -> Step? {
  sea.step(side, try heading)
}

fn if_blocked(step: Step?, heading: Heading?) -> Heading? {
  if step == :blocked { heading } else { none }
}

// Each raft has a heading here if it has just been blocked. Returns the one that shoved.
fn shove_either(edit sea: Sea, player_heading: Heading?, rival_heading: Heading?) -> Side? {
  claim sea.bubble_count() == (old sea).bubble_count()
  claim if result is none { identical(sea, old sea) }
  claim if (old sea).has_feeder() { result is none }
  claim if result is some(side) {
    (old sea).raft(side).size() > (old sea).raft(side.other()).size()
  }

  claim if result == :player { player_heading is not none }
  claim if result == :rival { rival_heading is not none }
  claim every side: Side {
    (old sea).raft(side).snail().distance_to(sea.raft(side).snail()) <= 1
  }

  if player_heading is some(heading) and shove(edit sea, :player, heading) { return :player }
  if rival_heading is some(heading) and shove(edit sea, :rival, heading) { return :rival }
  none
}

// A raft that has been blocked by a smaller one pushes it along, and follows if that makes room. If
// it's in the smaller one's way too, they're hooked, and go together.
fn shove(edit sea: Sea, side: Side, heading: Heading) -> Bool {
  spec is_bigger = (old sea).raft(side).size() > (old sea).raft(side.other()).size()
  claim if not is_bigger or (old sea).has_feeder() { not result }
  claim if not result { identical(sea, old sea) }
  claim sea.bubble_count() == (old sea).bubble_count()

  // The other raft goes one cell that way, and this one goes no further.
  claim if result {
    sea.raft(side.other()).snail() == (old sea).raft(side.other()).snail().toward(heading)
  }

  claim sea.raft(side).snail() == (old sea).raft(side).snail()
    or sea.raft(side).snail() == (old sea).raft(side).snail().toward(heading)

  // In clear water, a smaller raft never pins a bigger one.
  claim if is_bigger and not (old sea).has_feeder() and not (old sea).is_jammed(heading) {
    result and every either: Side {
      sea.raft(either).snail() == (old sea).raft(either).snail().toward(heading)
    }
  }

  if sea.has_feeder() or sea.raft(side).size() <= sea.raft(side.other()).size() { return false }
  match sea.step(side.other(), heading) {
    :moved => {
      _ = sea.step(side, heading)
      true
    }
    :blocked => sea.step_together(heading)
    :aground => false
  }
}
