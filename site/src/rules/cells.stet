// Lists of cells that stand for sets, and the lemmas that count them.
import ./hex { Cell }

pub fn are_apart(some_cells: [Cell], others: [Cell]) -> Bool {
  some_cells.all(cell => not others.has(cell))
}

pub spec fn are_distinct(cells: [Cell]) -> Bool {
  opaque

  cells.all_distinct(cell => cell)
}

pub fn has_double(cells: [Cell]) -> Bool {
  claim result == not are_distinct(cells)

  // A slice here, as in `cells[..i].has(cell)`, slows the rival's whole search in JavaScript.
  for i, cell in cells {
    for j in 0..i {
      if cells[j] == cell { return true }
    }
  }

  false
}

pub fn all_but(cells: [Cell], gone: Cell?) -> List<Cell> {
  proved require are_distinct(cells)
  claim are_distinct(result)
  claim result.size == cells.size - Int(gone is some(cell) and cells.has(cell))
  claim every cell: Cell { result.has(cell) == (cells.has(cell) and gone != cell) }

  rest = cells.filter(cell => gone != cell)
  proof filter_has_no_double(cells, cell => gone != cell)
  proof if gone is some(cell) and cells.has(cell) {
    regrouping_keeps_count(cells, [], [cell], rest)
  }

  rest
}

pub proof fn filter_has_no_double(cells: [Cell], is_kept: fn(Cell) -> Bool) {
  require are_distinct(cells)
  claim are_distinct(cells.filter(is_kept))
}

pub proof fn join_has_no_double(some_cells: [Cell], others: [Cell]) {
  require are_distinct(some_cells) and are_distinct(others) and are_apart(some_cells, others)
  claim are_distinct(some_cells + others)
}

// Cells that are shared out in another way are still as many.
pub proof fn regrouping_keeps_count(a: [Cell], b: [Cell], c: [Cell], d: [Cell]) {
  require are_distinct(a) and are_distinct(b) and are_apart(a, b)
  require are_distinct(c) and are_distinct(d) and are_apart(c, d)
  require every cell: Cell { (a.has(cell) or b.has(cell)) == (c.has(cell) or d.has(cell)) }
  claim a.size + b.size == c.size + d.size

  join_has_no_double(a, b)
  join_has_no_double(c, d)
  pigeonhole(a + b, cell => cell, c + d)
  pigeonhole(c + d, cell => cell, a + b)
}
