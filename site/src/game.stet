// The race that's on the screen, and the player's part in it.
import worker
import widgets/dialog
import ./hand { Hand }
import ./kept_race
import ./logbook
import ./replay { Replay }
import ./rules/hex { Cell }
import ./rules/journal { Journal }
import ./rules/own_lagoon { OwnLagoon }
import ./rules/passage { Passage }
import ./rules/race { Race }
import ./rules/trim { Trim, allowed_trims }
import ./rules/venue { Venue }
import ./rules/weather { kinds_of_weather }
import ./sound

pub type Phase = rivals_trim | players_trim | sailing | finished

// All that's been done in this race. Every position is worked out from it.
var journal = kept_race.load() else first_journal()

pub var hand = Hand()

pub var last_trim: Trim? = none

pub var replay: Replay? = none
pub var seconds_since_trim = 0.0

pub live venue = @journal.venue()
pub live rival = @venue.rival()
pub live rivals_plan = @journal.rivals_plan

live latest_race = race_in(@journal)

// The race only moves on once its replay has been shown, so no figure gives away how that ends.
pub live race = if @replay is none { @latest_race } else { race_in(@journal.undone()) }

pub live phase: Phase = if @replay is not none {
  :sailing
} else if @race.is_over() {
  :finished
} else if @race.to_trim == :rival {
  :rivals_trim
} else {
  :players_trim
}

pub live can_undo = not @journal.turns.is_empty()
pub live lined_up: Trim? = if @phase == :players_trim { @hand.trim(@race.sea) } else { none }
pub live is_hemmed_in = @phase == :players_trim and allowed_trims(@race.sea, :player).is_empty()

// What this turn's wind would do to the rafts as they are.
pub live untrimmed_outlook: Passage? = if @race.is_over() {
  none
} else {
  Passage(@race.sea, @race.forecast()[0])
}

// What this turn's wind would do with the trim that's lined up, or else with the rafts as they are.
pub live outlook = look_ahead()

fn new_journal(venue: Venue) -> Journal { Journal(venue, Random.below(kinds_of_weather)) }

fn first_journal() -> Journal {
  first = new_journal(:voyage(logbook.first_not_won()))

  // Any other voyage would open the same way again without being kept.
  if first.voyage == :open_water { kept_race.replace(first) }
  first
}

fn race_in(journal: Journal?) -> Race {
  journal?.race()
    else panic("only lagoons with no fault, and trims that the race takes, are written down")
}

fn look_ahead() -> Passage? {
  if @replay is some(replay) { return replay.passage }
  @race.preview(@lined_up) else @untrimmed_outlook
}

task play_rival {
  run while @phase == :rivals_trim
  restart on @race, @rival

  // The pause keeps the rival's trim from being lost in the end of the gust.
  await sleep(250ms)
  (position, skill) = (@race, @rival)
  plan = await worker.run(() => position.plan(skill)) else position.plan(skill)
  planned = @journal.with_rivals_plan(plan)
  kept_race.catch_up(@journal, planned)
  @journal = planned
  @last_trim = plan.trim
  @seconds_since_trim = 0.0
}

pub fn pass_time(seconds: F64) {
  (before, after) = (@seconds_since_trim, @seconds_since_trim + seconds)
  @seconds_since_trim = after
  showing = @replay else return
  for cue in showing.cues {
    if before <= cue.seconds < after { sound.play_incident(cue.incident.kind) }
  }

  if after >= showing.duration() { end_turn() }
}

fn end_turn() {
  @replay = none
  if @race.outcome() is some(outcome) { sound.play_outcome(outcome) }
}

pub fn sail(trim: Trim?) {
  if @phase != :players_trim { return }
  var sailed = copy @race
  passage = sailed.sail(trim) else return

  // A win is logged now, since the player may not stay to see the gust end.
  if sailed.outcome() == :won { logbook.record_win(@journal, sailed.turns_played) }
  record(@journal.with_players_trim(trim))
  if trim is some(made) { sound.play_trim(made) }
  @last_trim = trim
  @replay = Replay(passage)
  @seconds_since_trim = 0.0
  @hand = Hand()
}

// The lagoon as it was when this race began.
pub fn starting_lagoon() -> OwnLagoon { @venue.charted(@journal.luck) }

pub fn undo() { go_to(@journal.undone() else return) }

pub fn restart() { leave_for(Journal(@venue, @journal.luck)) }

pub fn begin(chosen: Venue) { leave_for(new_journal(chosen)) }

action leave_for(next: Journal) {
  // A link can arrive while the question is open.
  restart if running

  if @journal.is_under_way() {
    agrees = await dialog.confirm(
      "Leave this race?",
      accept: "Leave",
      decline: "Keep sailing",
      is_destructive: true,
    )
    if not agrees { return }
  }

  go_to(next)
}

// Whatever the player does to a race goes through here, so it's kept from that moment.
fn record(journal: Journal) {
  @journal = journal
  kept_race.replace(journal)
}

fn go_to(journal: Journal) {
  record(journal)
  @last_trim = none
  @replay = none
  @hand = Hand()
}

pub fn aim_at(cell: Cell?) { @hand.aim_at(cell) }

pub fn press_on(cell: Cell) {
  if @phase == :players_trim { @hand.press_on(cell, @race.sea) }
}

pub fn release() {
  if @hand.release(@race.sea) is some(trim) { sail(trim) }
}

pub fn cancel() { @hand = Hand() }
