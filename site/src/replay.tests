import ./rules/sketch { sea_from }
import ./rules/wind { Force, Wind }

fn replay_of(sketch: Str, force: Force) -> Replay {
  Replay(Passage(sea_from(sketch), Wind { heading: :east, force }))
}

test "a raft that's stuck for two steps bumps once" {
  replay = replay_of("p . . R\n P # . .\np . . .", :breeze)
  expect replay.legs.size == 1
  expect replay.cues.map(cue => cue.incident.kind) == [:grounding]
}

test "incidents are cued as their legs begin" {
  replay = replay_of("P . . o . R\n p # . . . .", :gale)
  expect replay.cues.map(cue => (cue.incident.kind.word, cue.seconds.to_fixed(2)))
    == [("Pinched!", "0.30"), ("Aground!", "0.30"), ("Got it!", "0.98")]
}

test "hooked rafts glide at the same time, with a splash only for a shove" {
  replay = replay_of(". . R . . .\n p r p . . .\n. P p . . .\n . p . . . .", :breeze)
  expect replay.legs.count(leg => leg.moves(:player)) == 2
  expect replay.legs.all(leg => leg.moves(:player) == leg.moves(:rival))
  expect replay.cues.map(cue => cue.incident.kind) == [:shove]
}

test "a replay runs from the passage's start to its end, even in a calm" {
  replay = replay_of("P . . . R\n p . . . .", each(Force.all))
  (first, begun) = replay.at(0.0)
  (last, done) = replay.at(replay.duration())
  expect first.before == replay.passage.start and begun == 0.0
  expect last.after == replay.passage.end and done == 1.0
}
