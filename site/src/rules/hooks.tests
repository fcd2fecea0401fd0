// Checks each beat of gusts in crowded seas against a plain model of hooked rafts. A raft that
// steps alone is left to `Sea.step`, which has tests of its own.
import random
import ./chart { Chart, cell_at }
import ./gust { Beat }
import ./helpers { drawn }
import ./hex { Cell, Heading }
import ./passage { Passage }
import ./raft { Raft }
import ./sea { Sea, Side, Step }
import ./wind { Force, Wind }

const size = 9

// Two rafts that have grown round each other, among a few reefs and loose bubbles.
fn crowded_sea(edit rng: random.Rng) -> Sea {
  var rafts: List<List<Cell>> = [[cell_at(4, 4)], [cell_at(4, 5)]]
  water = List
    .filled_by(size * size, i => cell_at(i % size, i / size))
    .filter(cell => rafts.any(raft => raft.has(cell)) or rng.chance(0.96))
  var vacant = water.filter(cell => not rafts.any(raft => raft.has(cell)))
  for _ in 0..rng.between(3, 14) {
    edit raft = rafts[rng.below(2)]
    berths = vacant.filter(cell => raft.any(bubble => bubble.touches(cell)))
    added = rng.choice(berths) else continue
    raft.push(added)
    vacant.retain(cell => cell != added)
  }

  Sea.of(
    Chart(cell => if water.has(cell) { :water } else { :reef }),
    Raft(rafts[0][0], rafts[0]),
    Raft(rafts[1][0], rafts[1]),
    vacant.filter(_ => rng.chance(0.1)),
  ) else panic("each cell was used once")
}

fn is_held_up(sea: Sea, bubble: Cell, heading: Heading) -> Bool {
  var cell = bubble
  while sea.chart.is_open(cell) and not sea.is_vacant(cell) { cell = cell.toward(heading) }
  not sea.chart.is_open(cell)
}

// A raft with all that it would take along.
fn laden(sea: Sea, side: Side, heading: Heading) -> Raft {
  free = sea.loose.filter(bubble => not is_held_up(sea, bubble, heading))
  Raft(sea.raft(side).snail(), sea.raft(side).bubbles + free)
}

// Where the rafts get to as a pair. It's none if they aren't hooked, or are jammed.
fn as_a_pair(sea: Sea, heading: Heading) -> Sea? {
  for side in Side.all {
    if sea.raft(side).bubbles.any(bubble => is_held_up(sea, bubble, heading)) { return none }
    ahead = laden(sea, side, heading).shifted(heading)
    if not ahead.bubbles.any(cell => sea.raft(side.other()).has(cell)) { return none }
  }

  (player, rival) = (laden(sea, :player, heading), laden(sea, :rival, heading))
  Sea.of(
    sea.chart,
    Raft(player.snail(), player.bubbles.filter(bubble => not rival.has(bubble))).shifted(heading),
    rival.shifted(heading),
    sea.loose.filter(bubble => not (player.has(bubble) or rival.has(bubble))),
  ) else panic("a pair that isn't jammed has room")
}

fn model_steps(edit sea: Sea, players: Heading?, rivals: Heading?) -> Beat {
  if players is some(heading) and rivals == heading and as_a_pair(sea, heading) is some(moved) {
    sea = moved
    return :steps(:moved, :moved)
  }

  var player: Step? = none, rival: Step? = none
  if rivals is some(heading) { rival = sea.step(:rival, heading) }
  if players is some(heading) { player = sea.step(:player, heading) }
  if rivals is some(heading) and rival == :blocked { rival = sea.step(:rival, heading) }
  :steps(player, rival)
}

fn model_shove(edit sea: Sea, side: Side, heading: Heading) -> Bool {
  if as_a_pair(sea, heading) is some(moved) {
    sea = moved
    return true
  }

  gives_way = sea.step(side.other(), heading) == :moved
  if gives_way { _ = sea.step(side, heading) }
  gives_way
}

// Each beat before the lull, with a picture of the sea after it.
fn model_gust(take sea: Sea, wind: Wind) -> List<(Beat, Text)> {
  (players, rivals) = (wind.course(sea.player), wind.course(sea.rival))
  var beats = List<(Beat, Text)>()
  for i in 0..max(players.size, rivals.size) {
    beat = model_steps(edit sea, players.get(i), rivals.get(i))
    beats.push((beat, drawn(sea)))
    (side, heading) = match beat {
      :steps(some(:blocked), _) if sea.player.size() > sea.rival.size() => (Side.player, players[i])
      :steps(_, some(:blocked)) if sea.rival.size() > sea.player.size() => (Side.rival, rivals[i])
      else => continue
    }

    if model_shove(edit sea, side, heading) { beats.push((:shove(side), drawn(sea))) }
  }

  beats
}

test "in any wind, hooked rafts go as a pair unless they're jammed, and others go singly" (
  seed: Int,
) {
  set_time_limit(2m)
  var rng = random.new(seed)
  sea = crowded_sea(edit rng)
  for heading in Heading.all {
    for force in Force.all {
      wind = Wind { heading, force }
      legs = Passage(sea, wind).legs.filter(leg => leg.beat != :lull)
      expect legs.map(leg => (leg.beat, drawn(leg.after))) == model_gust(sea, wind)
    }
  }
}
