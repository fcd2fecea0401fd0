// Paints the water, the shore and the reefs, which don't change during a race.
import browser
import math { tau }
import random { Rng }
import ../rules/chart { Chart, Ground, cell_at, columns, rows }
import ./layout { Point, center }
import ./pen { Pen, screen_of }

const corals: List<Text> = ["#ff7a8a", "#f2557a", "#ff9e8f", "#d94473"]

pub fn paint(pen: Pen, chart: Chart) {
  shore = centers_of(chart, :shore).map(cell => {
    var rng = luck_at(cell)
    near(cell, 0.13, edit rng)
  })

  paint_water(pen, shore + centers_of(chart, :reef))
  pen.circles(centers_of(chart, :water), 0.035)
  pen.fill("#bfefff38")
  paint_food_patch(pen, centers_of(chart, :food))
  paint_shore(pen, shore, centers_of(chart, :water) + centers_of(chart, :food))
  paint_reefs(pen, chart)
}

// The scenery is slow to paint, so it has a canvas to itself, which is only repainted for a change.
pub fn keep_painted(canvas: HTMLCanvasElement, latest: fn() -> Frozen<Chart>) {
  loop {
    (chart, screen) = (latest(), screen_of(canvas))
    if Pen.on_blank(canvas) is some(pen) { paint(pen, chart) }
    while chart == latest() and screen == screen_of(canvas) { _ = await Window.next_frame() }
  }
}

// This takes in a border around the chart, so that the shore runs off the canvas.
pub fn centers_of(chart: Chart, ground: Ground) -> List<Point> {
  var found = List<Point>()
  for row in -2..rows + 2 {
    for column in -2..columns + 2 {
      cell = cell_at(column, row)
      if chart.ground(cell) == ground { found.push(center(cell)) }
    }
  }

  found
}

fn paint_water(pen: Pen, land: [Point]) {
  pen.glow(Point { x: 13.0, y: 6.2 }, 15.0, "#0a3558", "#0a4a6b")
  for reach in [2.1, 1.7, 1.35, 1.05, 0.82] {
    pen.circles(land, reach)
    pen.fill("#35d6cf13")
  }
}

fn paint_food_patch(pen: Pen, cells: [Point]) {
  for cell in cells { pen.glow(cell, 1.9, "#9dffb01c", "#9dffb000") }
  pen.circles(cells, 0.62)
  pen.fill("#c8ffb8")
  pen.circles(cells, 0.58)
  pen.fill("#2b9a88")
}

fn paint_shore(pen: Pen, shore: [Point], water: [Point]) {
  paint_land(pen, shore, 0.6, "#c9fff566")
  paint_land(pen, shore, 0.52, "#d8bd8f")
  paint_land(pen, shore, 0.36, "#f1dfb4")
  for cell in shore {
    var rng = luck_at(cell)
    for _ in 0..3 {
      pen.disc(near(cell, 0.4, edit rng), 0.015 + rng.float() * 0.025, "#b5966455")
    }
  }

  for cell in shore.filter(it => water.all(wet => wet.distance_to(it) > 1.9)) {
    var rng = luck_at(cell)
    if rng.chance(0.5) { paint_palm(pen, near(cell, 0.3, edit rng), edit rng) }
  }
}

// Thick lines between neighbors make a smoother coast than a disc for each cell would.
fn paint_land(pen: Pen, cells: [Point], reach: F64, color: Str) {
  pen.circles(cells, 0.01)
  for from in cells {
    for to in cells.filter(it => it.x > from.x and it.distance_to(from) < 1.3) {
      pen.context.move_to(from.x, from.y)
      pen.context.line_to(to.x, to.y)
    }
  }

  pen.stroke(color, reach * 2.0)
}

fn paint_palm(pen: Pen, trunk: Point, edit rng: Rng) {
  pen.glow(trunk.along(1.0, 0.2), 0.75, "#6b552d44", "#6b552d00")
  for i in 0..8 {
    turn = (F64(i) + rng.float() * 0.6) * tau / 8.0
    pen.at(trunk, turn: turn, size: 0.5 + rng.float() * 0.25, draw: () => {
      pen.context.begin_path()
      pen.context.move_to(0, 0)
      pen.context.quadratic_curve_to(0.5, -0.4, 1, 0.1)
      pen.context.quadratic_curve_to(0.5, 0.15, 0, 0)
      pen.fill(if i % 2 == 0 { "#3f9468" } else { "#62b174" })
    })
  }
}

pub fn paint_reefs(pen: Pen, chart: Chart) {
  reefs = centers_of(chart, :reef)
  paint_land(pen, reefs, 0.54, "#c9fff555")
  paint_land(pen, reefs, 0.45, "#6d2850")
  for reef in reefs {
    var rng = luck_at(reef)
    for i in 0..9 {
      head = if i < 7 {
        reef.along(F64(i) * tau / 7.0 + rng.float() * 0.4, 0.3)
      } else {
        near(reef, 0.14, edit rng)
      }

      radius = 0.11 + rng.float() * 0.08
      pen.disc(head, radius, corals[rng.below(corals.size)])
      pen.ring(head, radius * 0.45, "#ffe3d6aa", 0.025)
    }
  }
}

// Each place has random numbers of its own, so that painting one cell doesn't reshuffle the others.
fn luck_at(point: Point) -> Rng {
  random.stream(
    1,
    (point.x * 100.0 + point.y * 10_000.0).to_int() else panic("it's near the chart"),
  )
}

fn near(point: Point, reach: F64, edit rng: Rng) -> Point {
  point.along(rng.float() * tau, rng.float() * reach)
}
