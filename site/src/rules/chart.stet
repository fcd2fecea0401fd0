// The parts of a lagoon that never move.
import ./hex { Cell }

pub const columns = 23
pub const rows = 13

pub type Ground = water | food | reef | shore

// The cells are kept row by row. All that lies beyond them is shore.
pub type Chart { grounds: List<Ground> }
  claim @grounds.size == columns * rows

pub fn Chart.new(ground_at: fn(Cell) -> Ground) -> Chart {
  Chart { grounds: all_cells().map(cell => ground_at(cell)) }
}

// Each odd row lies half a cell further east than the even ones.
pub fn cell_at(column: Int, row: Int) -> Cell { Cell { q: column - row.floor_div(2), r: row } }

pub fn all_cells() -> List<Cell> {
  List.filled_by(columns * rows, i => cell_at(i % columns, i / columns))
}

// A cell's position in `all_cells`.
pub fn index_of(cell: Cell) -> Int? {
  column = cell.q + cell.r / 2
  if 0 <= cell.r < rows and 0 <= column < columns { cell.r * columns + column } else { none }
}

pub fn Chart.ground(self, cell: Cell) -> Ground {
  index = index_of(cell) else return :shore
  @grounds[index]
}

pub fn Chart.is_open(self, cell: Cell) -> Bool { @ground(cell) is :water | :food }
