// Draws the bubbles, the snails and their food.
import browser
import math { tau }
import ../rules/sea { Side }
import ./layout { Point, origin }
import ./pen { Pen }

pub table Tint | middle: Str | edge: Str   | line: Str {
  violet       | "#ad85ffa0" | "#c9b0ffee" | "#e6d9ff"
  amber        | "#ffab40b0" | "#ffc266ee" | "#ffd894"
  clear        | "#e6ffff0a" | "#e6ffff70" | "#e6ffffcc"
}

pub fn tint_of(side: Side) -> Tint {
  if side == :player { :violet } else { :amber }
}

// A raft's bubbles overlap a little, so that they read as one shape.
pub fn draw_rafts_bubble(pen: Pen, at: Point, side: Side) {
  draw_bubble(pen, at, 0.52, tint_of(side))
}

// One that the player holds has that side's tint.
pub fn draw_loose_bubble(pen: Pen, at: Point, tint: Tint = :clear) {
  draw_bubble(pen, at, 0.36, tint)
}

fn draw_bubble(pen: Pen, at: Point, radius: F64, tint: Tint) {
  pen.at(at, size: radius, draw: () => {
    pen.glow(origin, 1.0, tint.middle, tint.edge)
    pen.stroke(tint.line, 0.06)
    draw_gleam(pen, 0.7, 3.5, 4.4, "#ffffffe6", 0.15)
    draw_gleam(pen, 0.8, 0.1, 0.9, "#8ffff0aa", 0.09)
    draw_gleam(pen, 0.8, 1.0, 1.6, "#ff9de6aa", 0.09)
  })
}

fn draw_gleam(pen: Pen, radius: F64, from: F64, to: F64, color: Str, width: F64) {
  pen.context.begin_path()
  pen.context.arc(0, 0, radius, from, to)
  pen.stroke(color, width)
}

pub fn draw_snail(pen: Pen, at: Point, tint: Tint, time: F64) {
  pen.at(at, turn: time.sin() * 0.12, draw: () => {
    head = Point { x: 0.36, y: 0.0 }
    for side in [-1.0, 1.0] {
      eye = head.along(side * (0.7 + (time * 2.3 + side).sin() * 0.18), 0.3)
      pen.line([head, eye], "#2c1260", 0.07)
      pen.disc(eye, 0.085, "white")
      pen.disc(eye.along(0.0, 0.025), 0.045, "#1a0b38")
    }

    pen.line([origin, head], "#2c1260", 0.32)
    pen.line([origin, head], tint.line, 0.24)
    draw_shell(pen, Point { x: -0.05, y: 0.0 }, tint)
  })
}

fn draw_shell(pen: Pen, at: Point, tint: Tint) {
  pen.glow(at, 0.35, "#9a5cf0", "#54209f")
  pen.stroke("#2c1260", 0.04)
  pen.line(List.filled_by(44, i => at.along(F64(i) * 0.33, F64(i) * 0.0068)), tint.line, 0.04)
}

// Violet snails eat blue buttons, which are discs with a fringe of tentacles.
pub fn draw_blue_button(pen: Pen, at: Point, time: F64) {
  phase = time + at.x * 2.0 + at.y * 3.0
  pen.at(
    at.along(phase * 0.6, 0.05),
    turn: phase * 0.1,
    size: 1.0 + phase.sin() * 0.08,
    draw: () => {
      tips = List.filled_by(14, i => origin.along(F64(i) * tau / 14.0, 0.29 + F64(i % 2) * 0.07))
      pen.line(tips.flat_map(tip => [origin, tip]), "#9ff3ff", 0.03)
      pen.circles(tips, 0.03)
      pen.fill("#eaffff")
      pen.disc(origin, 0.19, "#1f5fe0")
      pen.disc(origin, 0.1, "#f2f7b0")
    },
  )
}
