// The canvases, and the loop that redraws them.
import browser
import ./game
import ./picture/guides { Guides }
import ./picture/layout { Point, Screen }
import ./picture/splashes
import ./presses
import ./replay { Replay }
import ./rules/hex { Cell }
import ./picture/pen { Pen }
import ./picture/scene { Scene }
import ./picture/scenery
import ./rules/passage { Leg, Passage }

// A press has to move this many pixels to become a drag, or a shaky tap would move a bubble.
const shake = 8.0

var pressed_at: Point? = none
var pressed_by: Int? = none

live is_pointing =
  game.lined_up is not none or (game.hand.aim is some(aim) and game.race.sea.player.has_on_rim(aim))

pub view Lagoon() {
  <div class="lagoon">
    <canvas
      id="scenery"
      aria-hidden="true"
      on.mount={await scenery.keep_painted(element, () => game.race.sea.chart)}
    ></canvas>
    <canvas
      id="sea"
      role="application"
      tabindex="0"
      on.keydown.enter.prevent={press_by_key(event)}
      on.keydown.space.prevent={press_by_key(event)}
      aria-label="The lagoon"
      aria-busy={game.phase is :sailing | :rivals_trim}
      class.pointing={@is_pointing}
      on.mount={await animate(element)}
      on.pointermove={follow(event)}
      on.pointerdown={press(event)}
      on.pointerup={lift(event)}
      on.pointercancel={game.cancel()}
      on.pointerleave={if can_hover(event) { game.aim_at(none) }}
    ></canvas>
  </div>
}

fn cell_under(event: PointerEvent) -> Cell? {
  Screen { width: event.width, height: event.height }.cell_under(event.x, event.y)
}

fn can_hover(event: PointerEvent) -> Bool { not event.touch and not event.pen }

// There's just one hand, so of several fingers only the latest to land can aim or choose.
fn is_earlier_finger(event: PointerEvent) -> Bool { event.touch and @pressed_by != event.id }

fn follow(event: PointerEvent) {
  if is_earlier_finger(event) { return }
  if @pressed_at is some(start) and start.distance_to(Point { x: event.x, y: event.y }) < shake {
    return
  }

  @pressed_at = none
  game.aim_at(cell_under(event))
}

fn press(event: PointerEvent) {
  @pressed_at = Point { x: event.x, y: event.y }
  @pressed_by = event.id
  cell = cell_under(event) else return game.cancel()
  if event.button != 0 { return game.cancel() }
  if can_hover(event) { game.aim_at(cell) }
  game.press_on(cell)
}

fn lift(event: PointerEvent) {
  if is_earlier_finger(event) { return }

  // A drag with another finger on the screen is half of a pinch.
  if presses.has_second_finger and @pressed_at is none { game.cancel() } else { game.release() }
}

// A key that's held down would pick a bubble up, and then pop it.
fn press_by_key(event: KeyEvent) {
  if event.repeat { return }
  game.press_on(game.hand.aim else return)
  game.release()
}

fn animate(canvas: HTMLCanvasElement) {
  var last_frame = await Window.next_frame()
  loop {
    now = await Window.next_frame()

    // A hidden tab gets no frames, so a long gap counts as a short one.
    game.pass_time(min(now - last_frame, 250.0) / 1000.0)
    last_frame = now
    time = if Window.matches_media("(prefers-reduced-motion: reduce)") { 0.0 } else { now / 1000.0 }
    if Pen.on_blank(canvas) is some(pen) { draw(pen, time) }
  }
}

fn draw(pen: Pen, time: F64) {
  if game.replay is some(replay) {
    draw_sailing(pen, replay, time)
  } else if game.phase == :players_trim and game.outlook is some(outlook) {
    draw_choosing(pen, outlook, time)
  } else {
    Scene { leg: Leg.still(game.race.sea), wind: game.outlook?.wind, time }.draw(pen)
    splashes.draw_feast(pen, game.race.sea, time)
  }

  if game.last_trim is some(trim) { splashes.draw_trim(pen, trim, game.seconds_since_trim) }
}

fn draw_choosing(pen: Pen, outlook: Passage, time: F64) {
  guides = Guides { sea: game.race.sea, hand: game.hand, outlook, time }
  guides.draw_under_rafts(pen)
  Scene { leg: Leg.still(outlook.start), wind: outlook.wind, time }.draw(pen)
  guides.draw_over_rafts(pen)
  if game.race.turns_played == 0 { splashes.draw_names(pen, game.race.sea, game.rival.snail) }
}

fn draw_sailing(pen: Pen, replay: Replay, time: F64) {
  (leg, progress) = replay.at(game.seconds_since_trim)
  Scene { leg, progress, wind: replay.passage.wind, time }.draw(pen)
  for cue in replay.cues {
    splashes.draw_incident(pen, cue.incident, game.seconds_since_trim - cue.seconds)
  }
}
