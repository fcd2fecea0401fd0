// Ripples and words that mark a moment. Ages and times are in seconds.
import math { tau }
import ../incident { Incident }
import ../replay { seconds_per_incident }
import ../rules/sea { Sea, Side }
import ../rules/trim { Trim }
import ./creatures { tint_of }
import ./layout { Point, center, height, origin, width }
import ./pen { Pen }
import ./scenery { centers_of }

const ripple_seconds = 0.7

pub fn draw_incident(pen: Pen, incident: Incident, age: F64) {
  if not (0.0 <= age < seconds_per_incident) { return }
  for cell in incident.cells { draw_ripple(pen, center(cell), incident.kind.color, age) }
  pen.at(
    center(incident.cells[0]),
    opacity: min((seconds_per_incident - age) * 5.0, 1.0),
    draw: () => {
      pen.label(incident.kind.word, 0.55 + age * 0.4, incident.kind.color)
    },
  )
}

pub fn draw_trim(pen: Pen, trim: Trim, age: F64) {
  if trim.taken() is some(cell) { draw_ripple(pen, center(cell), "#ffffff88", age) }
  if trim.placed() is some(cell) { draw_ripple(pen, center(cell), "white", age) }
}

// Says who is who, and where they're going.
pub fn draw_names(pen: Pen, sea: Sea, rival: Str) {
  draw_name(pen, center(sea.player.snail()), "You", -1.75, tint_of(:player).line)
  rise = if pen.screen.is_upright() { -1.75 } else { 1.0 }
  draw_name(pen, center(sea.rival.snail()), rival, rise, tint_of(:rival).line)
  food = centers_of(sea.chart, :food)
  draw_name(pen, food[food.size / 2], "First here wins", 1.8, "#c8ffb8")
}

// A player may chart a snail or the food at the very edge. Its name then goes on its other side,
// and slides along until it's all in the picture.
fn draw_name(pen: Pen, at: Point, name: Str, rise: F64, color: Str) {
  margin = F64(name.size) * 0.15
  (anchor, above, below) = if pen.screen.is_upright() {
    (Point { x: at.x, y: at.y.clamp(margin, height - margin) }, width - at.x, at.x)
  } else {
    (Point { x: at.x.clamp(margin, width - margin), y: at.y }, at.y, height - at.y)
  }

  fits = 0.15 - below <= rise <= above - 0.45
  pen.at(anchor, () => pen.label(name, if fits { rise } else { -rise }, color))
}

pub fn draw_feast(pen: Pen, sea: Sea, time: F64) {
  for side in Side.all.filter(it => sea.is_feeding(it)) {
    pen.at(center(sea.raft(side).snail()), size: 1.6, draw: () => {
      draw_ripple(pen, origin, tint_of(side).line, time - time.floor())
      pen.label("Yum!", 0.5 + (time * 5.0).sin().abs() * 0.12, tint_of(side).line)
    })
  }
}

fn draw_ripple(pen: Pen, at: Point, color: Str, age: F64) {
  if age >= ripple_seconds { return }
  spent = age / ripple_seconds
  pen.at(at, size: 0.45 + spent.sqrt() * 0.5, opacity: 1.0 - spent, draw: () => {
    pen.ring(origin, 1.0, color, 0.07)
    pen.circles(List.filled_by(9, i => origin.along(F64(i) * tau / 9.0, 1.1 + spent * 0.3)), 0.06)
    pen.fill(color)
  })
}
