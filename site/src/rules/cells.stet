// Lists of cells that stand for sets, and the lemmas that count them.
import ./hex { Cell }

pub fn are_apart(some_cells: [Cell], others: [Cell]) -> Bool {
  some_cells.all(cell => not others.has(cell))
}

pub spec fn are_distinct(cells: [Cell]) -> Bool {
  opaque

  cells.all_distinct(cell => cell)
}

pub fn has_double(cells: [Cell]) -> Bool {
  claim result == not are_distinct(cells)

  // A slice here, as in `cells[..i].has(cell)`, slows the rival's whole search in JavaScript.
  for i, cell in cells {
    for j in 0..i {
      if cells[j] == cell { return true }
    }
  }

  false
}

pub fn all_but(cells: [Cell], gone: Cell?) -> List<Cell> {
  proved require are_distinct(cells)
  claim are_distinct(result)
  claim result.size == cells.size - Int(gone is some(cell) and cells.has(cell))
  claim every cell: Cell { result.has(cell) == (cells.has(cell) and gone != cell) }

  cells.filter(cell => gone != cell)
}

pub proof fn filter_has_no_double(cells: [Cell], is_kept: fn(Cell) -> Bool) {
  require are_distinct(cells)
  claim are_distinct(cells.filter(is_kept))
}

// Cells that are shared between two lists are still as many.
pub proof fn parts_add_up(whole: [Cell], part: [Cell], rest: [Cell]) {
  require are_distinct(whole)
    and are_distinct(part)
    and are_distinct(rest)
    and are_apart(part, rest)
  require every cell: Cell { whole.has(cell) == (part.has(cell) or rest.has(cell)) }
  claim whole.size == part.size + rest.size

  pigeonhole(whole, cell => cell, part + rest)
  pigeonhole(part + rest, cell => cell, whole)
}
