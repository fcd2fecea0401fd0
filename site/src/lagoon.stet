// The race's canvases, and the loop that redraws them.
import browser
import ./game
import ./lagoon_input as input
import ./picture/guides { Guides }
import ./picture/pen { Pen }
import ./picture/scene { Scene }
import ./picture/scenery
import ./picture/splashes
import ./replay { Replay }
import ./rules/passage { Leg, Passage }

live is_pointing =
  game.lined_up is not none or (game.hand.aim is some(aim) and game.race.sea.player.has_on_rim(aim))

pub view Lagoon() {
  <div class="lagoon">
    <canvas
      id="scenery"
      aria-hidden="true"
      on.mount={await scenery.keep_painted(element, () => game.race.sea.chart)}
    ></canvas>
    <canvas
      id="sea"
      role="application"
      tabindex="0"
      aria-label="The lagoon"
      aria-busy={game.phase is :sailing | :rivals_trim}
      class.pointing={@is_pointing}
      on.mount={await animate(element)}
      on.pointerdown={input.press(event)}
      on.pointermove={input.follow(event)}
      on.pointerup={input.lift(event)}
      on.pointercancel={input.cancel()}
      on.pointerleave={input.leave(event)}
      on.keydown.enter.prevent={input.press_by_key(event)}
      on.keydown.space.prevent={input.press_by_key(event)}
    ></canvas>
  </div>
}

fn animate(canvas: HTMLCanvasElement) {
  var last_frame = await Window.next_frame()
  loop {
    now = await Window.next_frame()

    // A hidden tab gets no frames, so a long gap counts as a short one.
    game.pass_time(min(now - last_frame, 250.0) / 1000.0)
    last_frame = now
    time = if Window.matches_media("(prefers-reduced-motion: reduce)") { 0.0 } else { now / 1000.0 }
    if Pen.on_blank(canvas) is some(pen) { draw(pen, time) }
  }
}

fn draw(pen: Pen, time: F64) {
  if game.replay is some(replay) {
    draw_sailing(pen, replay, time)
  } else if game.phase == :players_trim and game.outlook is some(outlook) {
    draw_choosing(pen, outlook, time)
  } else {
    Scene { leg: Leg.still(game.race.sea), wind: game.outlook?.wind, time }.draw(pen)
    splashes.draw_feast(pen, game.race.sea, time)
  }

  if game.last_trim is some(trim) { splashes.draw_trim(pen, trim, game.seconds_since_trim) }
}

fn draw_choosing(pen: Pen, outlook: Passage, time: F64) {
  guides = Guides { sea: game.race.sea, hand: game.hand, outlook, time }
  guides.draw_under_rafts(pen)
  Scene { leg: Leg.still(outlook.start), wind: outlook.wind, time }.draw(pen)
  guides.draw_over_rafts(pen)
  if game.race.turns_played == 0 { splashes.draw_names(pen, game.race.sea, game.rival.snail) }
}

fn draw_sailing(pen: Pen, replay: Replay, time: F64) {
  (leg, progress) = replay.at(game.seconds_since_trim)
  Scene { leg, progress, wind: replay.passage.wind, time }.draw(pen)
  for cue in replay.cues {
    splashes.draw_incident(pen, cue.incident, game.seconds_since_trim - cue.seconds)
  }
}
