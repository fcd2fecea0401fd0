// The race that's on the screen, and the player's part in it.
import worker
import ./hand { Hand }
import ./replay { Replay }
import ./rules/hex { Cell }
import ./rules/trim { Trim }
import ./rules/voyage { Voyage }

pub type Phase = rivals_trim | players_trim | sailing | finished

pub var voyage = Voyage.nursery
pub var race = Voyage.nursery.race(0)
pub var hand = Hand()

// The race moves on as soon as the player trims. This is the wind that the picture has yet to show.
pub var replay: Replay? = none
pub var seconds_since_trim = 0.0

pub live phase: Phase = if @replay is not none {
  :sailing
} else if @race.is_over() {
  :finished
} else if @race.to_trim == :rival {
  :rivals_trim
} else {
  :players_trim
}

task play_rival {
  run while @phase == :rivals_trim
  restart on @race

  // The pause keeps the rival's trim from being lost in the end of the gust.
  await sleep(250ms)
  (position, skill) = (@race, @voyage.rival)
  plan = await worker.run(() => position.plan(skill)) else position.plan(skill)
  if not @race.trim_rival(plan.trim) { panic("the rival only plans trims that are allowed") }
  @seconds_since_trim = 0.0
}

pub fn pass_time(seconds: F64) {
  @seconds_since_trim += seconds
  if @replay is some(replay) and @seconds_since_trim >= replay.duration() { @replay = none }
}

fn sail(trim: Trim?) {
  passage = @race.sail(trim) else return
  @replay = Replay(passage)
  @seconds_since_trim = 0.0
  @hand = Hand()
}

pub fn aim_at(cell: Cell?) { @hand.aim_at(cell) }

pub fn press_on(cell: Cell) {
  if @phase == :players_trim { @hand.press_on(cell, @race.sea) }
}

pub fn release() {
  if @hand.release(@race.sea) is some(trim) { sail(trim) }
}

pub fn cancel() { @hand = Hand() }
