import random
import ./chart { Chart, Ground, all_cells, cell_at, columns, rows }
import ./hex { Cell }
import ./journal { Journal, Luck }
import ./own_lagoon { OwnLagoon }
import ./race { Race }
import ./raft { Raft }
import ./sea { Sea, Side }
import ./search { Plan }
import ./survey { Mark, Survey, bubble_of, snail_of }
import ./trim { allowed_trims }
import ./voyage { Voyage }

fn mark_at(sea: Sea, cell: Cell) -> Text {
  if cell == sea.player.snail() { return "P" }
  if cell == sea.rival.snail() { return "R" }
  if sea.player.has(cell) { return "p" }
  if sea.rival.has(cell) { return "r" }
  if sea.loose.has(cell) { return "o" }
  match sea.chart.ground(cell) {
    :water => "."
    :food => "*"
    :reef => "#"
    :shore => " "
  }
}

// Draws a small sea as it would be sketched.
pub fn drawn(sea: Sea) -> Text {
  var lines = List<Text>()
  for row in 0..rows {
    marks = List.filled_by(columns, column => mark_at(sea, cell_at(column, row))).join(" ")
    if not marks.is_blank() { lines.push(" ".repeat(row % 2) + marks.trim()) }
  }

  lines.join("\n")
}

// The kinds of random sea. `reefs` (some of which are shore), `foam` and `food` are each one's
// share of the cells, in percent. Rafts that start side by side grow round each other, and so get
// hooked.
pub table Waters | reefs: Int | foam: Int | food: Int | rivals_row: Int {
  crowded        | 4          | 10        | 0         | 5
  littered       | 9          | 22        | 0         | 7
  rich           | 4          | 10        | 12        | 5
}

const random_size = 9

// Neither snail starts on the food, though any other bubble may.
pub fn random_sea(edit rng: random.Rng, waters: Waters) -> Sea {
  snails: List<Cell> = [cell_at(4, 4), cell_at(4, waters.rivals_row)]
  var grounds = Map<Cell, Ground>()
  var vacant = List<Cell>()
  for i in 0..random_size * random_size {
    (cell, roll) = (cell_at(i % random_size, i / random_size), rng.below(100))
    if snails.has(cell) {
      grounds[cell] = :water
    } else if roll < waters.reefs {
      grounds[cell] = if roll % 2 == 0 { :reef } else { :shore }
    } else {
      grounds[cell] = if roll < waters.reefs + waters.food { :food } else { :water }
      vacant.push(cell)
    }
  }

  var rafts: List<List<Cell>> = [[snails[0]], [snails[1]]]
  for _ in 0..rng.between(3, 14) {
    edit raft = rafts[rng.below(2)]
    berths = vacant.filter(cell => raft.any(bubble => bubble.touches(cell)))
    added = rng.choice(berths) else continue
    raft.push(added)
    vacant.retain(cell => cell != added)
  }

  Sea.of(
    Chart(cell => grounds.get(cell) else :reef),
    Raft(snails[0], rafts[0]),
    Raft(snails[1], rafts[1]),
    vacant.filter(_ => rng.below(100) < waters.foam),
  ) else panic("each cell was used once")
}

// Each position in a race of random trims, from its start to its end, with the journal up to there.
pub fn random_positions(voyage: Voyage, luck: Luck) -> List<(Journal, Race)> {
  var rng = random.new(luck)
  var journal = Journal { voyage, luck }, race = voyage.race(luck)
  var positions: List<(Journal, Race)> = [(journal, race)]
  while not race.is_over() {
    trim = rng.choice(allowed_trims(race.sea, race.to_trim))
    if race.to_trim == :rival {
      expect race.trim_rival(trim)
      journal = journal.with_rivals_plan(Plan { trim, shapes_tried: rng.below(5000) })
    } else {
      expect race.sail(trim) is not none
      journal = journal.with_players_trim(trim)
    }

    positions.push((journal, race))
  }

  positions
}

// What each cell of a sea holds. This is for the start of a race, since a bubble may later be
// hiding food.
pub fn survey_of(sea: Sea) -> Survey {
  Survey { marks: all_cells().map(cell => mark_in(sea, cell)) }
}

fn mark_in(sea: Sea, cell: Cell) -> Mark {
  for side in Side.all {
    if sea.raft(side).snail() == cell { return snail_of(side) }
    if sea.raft(side).has(cell) { return bubble_of(side) }
  }

  if sea.loose.has(cell) { return :loose_bubble }
  match sea.chart.ground(cell) {
    :water => :water
    :food => :food
    :reef => :reef
    :shore => :shore
  }
}

pub fn plain_nursery() -> Survey { Voyage.nursery.survey(0) }

// The Nursery, with these columns and rows painted.
pub fn nursery_with(brush: Mark, places: [(Int, Int)]) -> Survey {
  var survey = plain_nursery()
  for (column, row) in places { survey = survey.painted(cell_at(column, row), brush) }
  survey
}

// A lagoon that's near the limit of each fault, on one side of it or the other.
pub fn random_survey(edit rng: random.Rng) -> Survey {
  var survey = plain_nursery()
  land = rng.between(0, 45)
  for cell in all_cells() {
    survey =
      survey.painted(cell, if rng.below(100) < land { Mark.all[rng.between(1, 2)] } else { :water })
  }

  for _ in 0..rng.between(0, 28) {
    survey = survey.painted(random_cell(edit rng, 0), :loose_bubble)
  }

  for _ in 0..rng.between(0, 4) { survey = survey.painted(random_cell(edit rng, 16), :food) }
  for side in Side.all {
    var cell = random_cell(edit rng, 0)
    survey = survey.painted(cell, snail_of(side))
    for _ in 0..rng.between(0, 8) {
      cell = cell.neighbors()[rng.below(6)]
      survey = survey.painted(cell, bubble_of(side))
    }
  }

  survey
}

fn random_cell(edit rng: random.Rng, first_column: Int) -> Cell {
  cell_at(rng.between(first_column, columns - 1), rng.below(rows))
}

// The Nursery, with a wall of reefs that has one gap.
pub fn gate() -> OwnLagoon {
  wall = List.filled_by(11, row => (10, row + 1)).filter(place => place != (10, 2))
  OwnLagoon { name: "Gate", weather: 10, rival: :keen, survey: nursery_with(:reef, wall) }
}

// A lagoon at every limit. It has the widest name, a snail and food in its corners, and 24 loose
// bubbles that the rival's first trim can take in, which gives the longest search.
pub fn outermost() -> OwnLagoon {
  var survey = plain_nursery()
  for cell in all_cells() { survey = survey.painted(cell, :water) }
  strokes: List<(Mark, List<(Int, Int)>)> = [
    (:rivals_snail, [(0, 6)]),
    (:rivals_bubble, [(0, 5), (0, 4), (0, 7), (0, 8)]),
    (:players_snail, [(0, 12)]),
    (:loose_bubble, List.filled_by(9, i => (2 + i, 6))),
    (:loose_bubble, List.filled_by(8, i => (5, i + 2 + Int(i >= 4)))),
    (:loose_bubble, List.filled_by(7, i => (9, i + 3 + Int(i >= 3)))),
    (:food, [(22, 0)]),
  ]
  for (brush, places) in strokes {
    for (column, row) in places { survey = survey.painted(cell_at(column, row), brush) }
  }

  OwnLagoon { name: "W".repeat(24), weather: 10, rival: :cunning, survey }
}
