// Draws everything that moves, over the scenery.
import random
import ../rules/passage { Leg }
import ../rules/sea { Sea, Side }
import ../rules/wind { Wind }
import ./creatures { draw_blue_button, draw_loose_bubble, draw_rafts_bubble, draw_snail, tint_of }
import ./layout { Point, angle, center }
import ./pen { Pen }
import ./scenery { centers_of }

// A moment in a leg, of which `progress` is done. `time` is in seconds, and drives all that bobs
// and sways.
pub data Scene { leg: Leg, progress: F64 = 1.0, wind: Wind?, time: F64 }

pub fn Scene.draw(self, pen: Pen) {
  for food in centers_of(@sea().chart, :food) { draw_blue_button(pen, food, @time) }
  for bubble in @sea().loose { draw_loose_bubble(pen, @bobbing(center(bubble))) }
  for side in Side.all { @draw_raft(pen, side) }
  if @wind is some(wind) { @draw_streaks(pen, wind) }
}

fn Scene.bobbing(self, point: Point) -> Point {
  point.along(@time * 0.9 + point.x * 2.0 + point.y, 0.05)
}

// Bubbles are pinched off or picked up as a leg begins, so each raft glides as one shape.
fn Scene.sea(self) -> read Sea {
  if @progress > 0.0 { @leg.after } else { @leg.before }
}

fn Scene.draw_raft(self, pen: Pen, side: Side) {
  raft = @sea().raft(side)
  offsets = raft.bubbles.map(bubble => center(bubble).seen_from(center(raft.snail())))
  (from, to) = (center(@leg.before.raft(side).snail()), center(@leg.after.raft(side).snail()))
  pen.at(from.toward(to, surge(@progress)), () => {
    pen.circles(offsets.map(offset => offset.along(1.1, 0.17)), 0.54)
    pen.fill("#02142a55")
    for offset in offsets { draw_rafts_bubble(pen, offset, side) }
    draw_snail(pen, offsets[0], tint_of(side), @time + F64(Int(side)) * 2.0)
  })
}

// A raft slows at each cell without stopping, so that its steps can be counted.
fn surge(progress: F64) -> F64 {
  (progress + progress * progress * (3.0 - 2.0 * progress)) / 2.0
}

// Each streak fades in, runs a little way downwind and fades out, over and over.
fn Scene.draw_streaks(self, pen: Pen, wind: Wind) {
  strength = F64(3 - wind.force.slack)
  var rng = random.new(7)
  for _ in 0..36 {
    start = Point { x: rng.float() * layout.width, y: rng.float() * layout.height }
    lives = @time * (0.2 + strength * 0.08) + rng.float()
    age = lives - lives.floor()
    tail = start.along(angle(wind.heading), (age - 0.5) * (1.0 + strength))
    pen.line(
      [tail, tail.along(angle(wind.heading), 0.4 * strength)],
      "rgb(230 250 255 / {age * (1.0 - age)})",
      0.03,
    )
  }
}
