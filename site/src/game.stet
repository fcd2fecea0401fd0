// The race that's on the screen, and the player's part in it.
import worker
import extra/undo { History }
import ./hand { Hand }
import ./logbook
import ./replay { Replay }
import ./rules/hex { Cell }
import ./rules/passage { Passage }
import ./rules/race { Race }
import ./rules/search { Plan }
import ./rules/trim { Trim, allowed_trims }
import ./rules/voyage { Voyage }
import ./sound

const kinds_of_luck = 1_000_000_000

pub type Phase = rivals_trim | players_trim | sailing | finished

// Where the player stood before a trim, which Undo goes back to.
data Turn { race: Race, rivals_plan: Plan? = none }

var history = History<Turn>.new()
var luck = Random.below(kinds_of_luck)

pub var voyage = logbook.first_not_won()
pub var race = @voyage.race(@luck)
pub var hand = Hand()

pub var last_trim: Trim? = none
pub var rivals_plan: Plan? = none

// The race only moves on once its replay has been shown, so no figure gives away how that ends.
pub var replay: Replay? = none
pub var seconds_since_trim = 0.0

pub live phase: Phase = if @replay is not none {
  :sailing
} else if @race.is_over() {
  :finished
} else if @race.to_trim == :rival {
  :rivals_trim
} else {
  :players_trim
}

pub live can_undo = @history.can_undo()
pub live lined_up: Trim? = if @phase == :players_trim { @hand.trim(@race.sea) } else { none }
pub live is_hemmed_in = @phase == :players_trim and allowed_trims(@race.sea, :player).is_empty()

// What this turn's wind would do to the rafts as they are.
pub live untrimmed_outlook: Passage? = if @race.is_over() {
  none
} else {
  Passage(@race.sea, @race.forecast()[0])
}

// What this turn's wind would do with the trim that's lined up, or else with the rafts as they are.
pub live outlook = look_ahead()

fn look_ahead() -> Passage? {
  if @replay is some(replay) { return replay.passage }
  @race.preview(@lined_up) else @untrimmed_outlook
}

task play_rival {
  run while @phase == :rivals_trim
  restart on @race

  // The pause keeps the rival's trim from being lost in the end of the gust.
  await sleep(250ms)
  (position, skill) = (@race, @voyage.rival)
  plan = await worker.run(() => position.plan(skill)) else position.plan(skill)
  if not @race.trim_rival(plan.trim) { panic("the rival only plans trims that are allowed") }
  @rivals_plan = plan
  @last_trim = plan.trim
  @seconds_since_trim = 0.0
}

pub fn pass_time(seconds: F64) {
  (before, after) = (@seconds_since_trim, @seconds_since_trim + seconds)
  @seconds_since_trim = after
  showing = @replay else return
  for cue in showing.cues {
    if before <= cue.seconds < after { sound.play_incident(cue.incident.kind) }
  }

  if after >= showing.duration() { end_turn() }
}

fn end_turn() {
  _ = @race.sail(@last_trim) else panic("a trim that could be previewed is allowed")
  @replay = none
  if @race.outcome() is some(outcome) { sound.play_outcome(outcome) }
}

pub fn sail(trim: Trim?) {
  if @phase != :players_trim { return }
  var sailed = copy @race
  passage = sailed.sail(trim) else return

  // A win is logged now, since the player may not stay to see the gust end.
  if sailed.outcome() == :won { logbook.record_win(@voyage, sailed.turns_played) }
  @history.record(Turn { race: @race, rivals_plan: @rivals_plan })
  if trim is some(made) { sound.play_trim(made) }
  @last_trim = trim
  @replay = Replay(passage)
  @seconds_since_trim = 0.0
  @hand = Hand()
}

pub fn undo() {
  var turn = Turn { race: @race, rivals_plan: @rivals_plan }
  if @history.undo(edit turn) { go_to(turn) }
}

pub fn restart() {
  @history.clear()
  go_to(Turn { race: @voyage.race(@luck) })
}

pub fn begin(chosen: Voyage) {
  @voyage = chosen
  @luck = Random.below(kinds_of_luck)
  restart()
}

fn go_to(turn: Turn) {
  @race = turn.race
  @rivals_plan = turn.rivals_plan
  @last_trim = none
  @replay = none
  @hand = Hand()
}

pub fn aim_at(cell: Cell?) { @hand.aim_at(cell) }

pub fn nudge(east: Int, south: Int) { @hand.nudge(east, south, @race.sea) }

pub fn press_on(cell: Cell) {
  if @phase == :players_trim { @hand.press_on(cell, @race.sea) }
}

pub fn release() {
  if @hand.release(@race.sea) is some(trim) { sail(trim) }
}

pub fn cancel() { @hand = Hand() }
