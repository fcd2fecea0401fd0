// The parts of a lagoon that never move.
import ./hex { Cell }

pub const columns = 23
pub const rows = 13

const unreachable = columns * rows

pub type Ground = water | food | reef | shore

// The cells are kept row by row. All that lies beyond them is shore.
pub type Chart { grounds: List<Ground>, distances: List<Int> }
  claim @grounds.size == columns * rows and @distances.size == @grounds.size

pub fn Chart.new(ground_at: fn(Cell) -> Ground) -> Chart {
  grounds = all_cells().map(cell => ground_at(cell))
  Chart { grounds, distances: distances_to_food(grounds) }
}

// Spreads out from the food, a ring at a time.
fn distances_to_food(grounds: [Ground]) -> List<Int> {
  claim result.size == grounds.size

  var distances = List.filled(grounds.size, unreachable)
  var queue = Deque<(Cell, Int)>()
  for index, cell in all_cells() {
    if grounds[index] == :food { queue.push_back((cell, 0)) }
  }

  while queue.pop_front() is some((cell, distance)) {
    index = index_of(cell) else continue
    if grounds[index] is :reef | :shore or distances[index] != unreachable { continue }
    distances[index] = distance
    for next in cell.neighbors() { queue.push_back((next, distance + 1)) }
  }

  distances
}

// Each odd row lies half a cell further east than the even ones.
pub fn cell_at(column: Int, row: Int) -> Cell { Cell { q: column - row.floor_div(2), r: row } }

pub fn column_of(cell: Cell) -> Int { cell.q + cell.r.floor_div(2) }

pub fn all_cells() -> List<Cell> {
  claim result.size == columns * rows
  claim every i in 0..result.size { index_of(result[i]) == i }
  claim every cell: Cell {
    if index_of(cell) is some(i) { result[i] == cell }
  }

  List.filled_by(columns * rows, i => cell_of(i))
}

// The cell at this position in `all_cells`.
pub fn cell_of(index: Int) -> Cell { cell_at(index % columns, index / columns) }

// A cell's position in `all_cells`.
pub fn index_of(cell: Cell) -> Int? {
  is_charted = 0 <= cell.r < rows and -(cell.r / 2) <= cell.q < columns - cell.r / 2
  if is_charted { cell.r * columns + column_of(cell) } else { none }
}

pub fn Chart.ground(self, cell: Cell) -> Ground {
  index = index_of(cell) else return :shore
  @grounds[index]
}

pub fn Chart.is_open(self, cell: Cell) -> Bool { @ground(cell) is :water | :food }

// How many cells it is to the food, by the shortest way round the reefs.
pub fn Chart.distance_to_food(self, cell: Cell) -> Int {
  index = index_of(cell) else return unreachable
  @distances[index]
}

pub fn Chart.can_reach_food(self, cell: Cell) -> Bool { @distance_to_food(cell) < unreachable }
