// Ripples and words that mark a moment, and then fade. Each is drawn from its age in seconds.
import math { tau }
import ../incident { Incident }
import ../replay { seconds_per_incident }
import ../rules/trim { Trim }
import ./layout { Point, center, origin }
import ./pen { Pen }

const ripple_seconds = 0.7

pub fn draw_incident(pen: Pen, incident: Incident, age: F64) {
  if not (0.0 <= age < seconds_per_incident) { return }
  for cell in incident.cells { draw_ripple(pen, center(cell), incident.kind.color, age) }
  pen.at(
    center(incident.cells[0]),
    opacity: min((seconds_per_incident - age) * 5.0, 1.0),
    draw: () => {
      pen.label(incident.kind.word, 0.55 + age * 0.4, incident.kind.color)
    },
  )
}

pub fn draw_trim(pen: Pen, trim: Trim, age: F64) {
  if trim.taken() is some(cell) { draw_ripple(pen, center(cell), "#ffffff88", age) }
  if trim.placed() is some(cell) { draw_ripple(pen, center(cell), "white", age) }
}

fn draw_ripple(pen: Pen, at: Point, color: Str, age: F64) {
  if age >= ripple_seconds { return }
  spent = age / ripple_seconds
  pen.at(at, size: 0.45 + spent.sqrt() * 0.5, opacity: 1.0 - spent, draw: () => {
    pen.ring(origin, 1.0, color, 0.07)
    pen.circles(List.filled_by(9, i => origin.along(F64(i) * tau / 9.0, 1.1 + spent * 0.3)), 0.06)
    pen.fill(color)
  })
}
