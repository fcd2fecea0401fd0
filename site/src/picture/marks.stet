// Draws what a survey has afloat, and the chart room's marks on it.
import ../rules/chart { Chart, Ground, all_cells, cell_at }
import ../rules/hex { Cell }
import ../rules/sea { Side }
import ../rules/survey { Mark, Survey }
import ./creatures { draw_blue_button, draw_loose_bubble, draw_rafts_bubble, draw_snail, tint_of }
import ./guides { danger }
import ./layout { Point, center, origin }
import ./pen { Pen }
import ./scenery

pub fn draw_survey(pen: Pen, survey: Survey) {
  for cell in all_cells() { draw_mark(pen, center(cell), survey.at(cell)) }
}

// The ground is part of the scenery.
fn draw_mark(pen: Pen, at: Point, mark: Mark) {
  match mark {
    :water | :reef | :shore => {}
    :food => draw_blue_button(pen, at, 0.0)
    :loose_bubble => draw_loose_bubble(pen, at)
    :players_bubble | :players_snail => draw_rafts_mark(pen, at, mark, :player)
    :rivals_bubble | :rivals_snail => draw_rafts_mark(pen, at, mark, :rival)
  }
}

fn draw_rafts_mark(pen: Pen, at: Point, mark: Mark, side: Side) {
  draw_rafts_bubble(pen, at, side)
  if mark.is_snail() { draw_snail(pen, at, tint_of(side), 0.0) }
}

table paint_for(ground: Ground) -> Str {
  :water => "#0e5a7d"
  :food  => "#2b9a88"
  :reef  => "#f2557a"
  :shore => "#f1dfb4"
}

// A dab of color on each cell whose ground isn't yet what the scenery `under` it shows.
pub fn draw_wet_paint(pen: Pen, under: Survey, survey: Survey) {
  for cell in all_cells() {
    ground = survey.at(cell).ground
    if ground != under.at(cell).ground { pen.disc(center(cell), 0.55, paint_for(ground)) }
  }
}

// The water has a dot in each cell already. These show where the shore's cells are.
pub fn draw_shore_cells(pen: Pen, survey: Survey) {
  pen.circles(survey.cells_with(:shore).map(cell => center(cell)), 0.045)
  pen.fill("#6b552d77")
}

pub fn draw_blame(pen: Pen, cells: [Cell]) {
  pen.circles(cells.map(cell => center(cell)), 0.5)
  pen.fill("{danger}55")
  pen.stroke("#2a0712", 0.22)
  pen.stroke(danger, 0.14)
}

pub fn draw_aim(pen: Pen, cell: Cell) {
  pen.ring(center(cell), 0.6, "#071a2e", 0.13)
  pen.stroke("white", 0.07)
}

// Fills a small square canvas with one cell.
pub fn draw_sample(pen: Pen, mark: Mark) {
  middle = center(cell_at(0, 0))
  pen.at(Point { x: -4.0, y: -4.0 }, size: 16.0, draw: () => {
    pen.disc(middle, 0.74, paint_for(if mark == :shore { :shore } else { :water }))
    if mark == :water { pen.disc(middle, 0.06, "#bfefff") }
    if mark == :food { pen.disc(middle, 0.58, paint_for(:food)) }
    scenery.paint_reefs(pen, Chart(cell => if center(cell) == middle {
      mark.ground
    } else {
      :water
    }))

    draw_mark(pen, middle, mark)
  })
}
