// The record of a gust, from which the page previews it, plays it and reports it.
import ./gust { Beat, blow }
import ./hex { Cell }
import ./sea { Sea, Side, Step }
import ./wind { Wind }

pub data Leg { beat: Beat, before: Sea, after: Sea }
pub data Passage { wind: Wind, start: Sea, legs: List<Leg>, end: Sea }

pub fn Passage.new(start: Sea, wind: Wind) -> Passage {
  claim result.wind == wind and result.start == start
  claim before blow(sea, blown, _) { sea == start and blown == wind }
  claim result.end.bubble_count() == start.bubble_count()

  // The legs lead from the start to the end with no gap, and none begins once a snail is feeding.
  claim are_linked(start, result.legs, result.end)
  claim start.has_feeder() or every leg in result.legs { not leg.before.has_feeder() }

  var end = start, before = start
  var legs = List<Leg>()
  blow(edit end, wind, (beat, after) => {
    invariant are_linked(start, legs, before)
    invariant start.has_feeder() or every leg in legs { not leg.before.has_feeder() }
    invariant start.has_feeder() or not before.has_feeder()

    legs.push(Leg { beat, before, after })
    before = after
  })

  Passage { wind, start, legs, end }
}

spec fn are_linked(start: Sea, legs: [Leg], end: Sea) -> Bool {
  (if legs.is_empty() {
    start == end
  } else {
    legs[0].before == start and legs[legs.size - 1].after == end
  }) and every i in 1..legs.size { legs[i].before == legs[i - 1].after }
}

pub fn Leg.still(sea: Sea) -> Leg { Leg { beat: :lull, before: sea, after: sea } }

pub fn Leg.step(self, side: Side) -> Step? {
  :steps(player, rival) = @beat else return none
  if side == :player { player } else { rival }
}

pub fn Leg.moves(self, side: Side) -> Bool {
  @before.raft(side).snail() != @after.raft(side).snail()
}

// Where the bubbles that a raft ends this leg with were when it began.
fn Leg.sources(self, side: Side) -> List<Cell> {
  (from, to) = (@before.raft(side).snail(), @after.raft(side).snail())
  @after.raft(side).bubbles
    .map(cell => Cell { q: cell.q - to.q + from.q, r: cell.r - to.r + from.r })
}

pub fn Leg.lost(self, side: Side) -> List<Cell> {
  kept = @sources(side)
  @before.raft(side).bubbles.filter(bubble => not kept.has(bubble))
}

pub fn Leg.gained(self, side: Side) -> List<Cell> {
  @sources(side).filter(bubble => not @before.raft(side).has(bubble))
}

// Whether a raft was held up by the other in this leg, and didn't then shove its way on.
pub fn Passage.is_blocked(self, side: Side, index: Int) -> Bool {
  gets_through =
    @legs.get(index + 1) is some(next) and next.beat == :shove(side) and next.moves(side)
  @legs[index].step(side) == :blocked and not gets_through
}

// The cells that a snail visits, from where it starts.
pub fn Passage.track(self, side: Side) -> List<Cell> {
  [@start.raft(side).snail()]
    + @legs.filter(leg => leg.moves(side)).map(leg => leg.after.raft(side).snail())
}
