import ./chart { cell_at }
import ./fault { fault_in }
import ./helpers { plain_nursery, survey_of }
import ./voyage { Voyage }

test "a survey has what each cell of a start holds" {
  survey = plain_nursery()
  expect Mark.all.map(mark => survey.cells_with(mark).size) == [178, 1, 104, 7, 3, 1, 2, 1, 2]
  expect survey.cells_with(:players_bubble) == [cell_at(3, 8), cell_at(2, 9)]
  expect survey.at(cell_at(3, 3)) == :rivals_snail and survey.at(cell_at(12, 6)) == :reef
  expect Frozen.of(survey.chart()) == Voyage.nursery.race(0).sea.chart
}

test "no brush paints over a snail, or beyond the chart" {
  cell = each(cell_at(3, 9), cell_at(3, 3), cell_at(23, 6), cell_at(4, -1))
  expect plain_nursery().painted(cell, each(Mark.all)) == plain_nursery()
}

test "a snail's brush moves that snail onto anything else, and leaves water" {
  cell = each(cell_at(5, 9), cell_at(12, 6), cell_at(18, 6), cell_at(2, 3), cell_at(0, 0))
  survey = plain_nursery().painted(cell, :players_snail)
  expect survey.cells_with(:players_snail) == [cell] and survey.at(cell_at(3, 9)) == :water
  expect survey.chart().ground(cell) == :water
}

test "a voyage's start comes back from its survey, with its bubbles in the same order" (
  voyage: Voyage,
  luck: Int,
) {
  sea = voyage.race(luck).sea
  expect survey_of(sea) == voyage.survey(luck)
  expect survey_of(sea).sea() == sea and fault_in(survey_of(sea)) is none
}
