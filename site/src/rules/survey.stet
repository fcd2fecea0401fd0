// What each cell of a lagoon holds before its race begins.
import ./chart { Chart, Ground, cell_of, columns, index_of, rows }
import ./hex { Cell }
import ./raft { Raft }
import ./sea { Sea, Side }

// Links hold each mark's position here, so a new one has to go last.
pub table Mark   | ground: Ground | label: Str {
  water          | :water         | "Water"
  reef           | :reef          | "Reef"
  shore          | :shore         | "Shore"
  food           | :food          | "Food"
  loose_bubble   | :water         | "Loose bubble"
  players_snail  | :water         | "My snail"
  players_bubble | :water         | "My bubble"
  rivals_snail   | :water         | "Rival's snail"
  rivals_bubble  | :water         | "Rival's bubble"
}

pub fn Mark.is_snail(self) -> Bool { self is :players_snail | :rivals_snail }

pub fn snail_of(side: Side) -> Mark {
  if side == :player { :players_snail } else { :rivals_snail }
}

pub fn bubble_of(side: Side) -> Mark {
  if side == :player { :players_bubble } else { :rivals_bubble }
}

// These are in the order of `all_cells`.
pub type Marks = List<Mark>
  where it.size == columns * rows
    and it.count(mark => mark == :players_snail) == 1
    and it.count(mark => mark == :rivals_snail) == 1

// A survey may have faults, since it's also what the player draws on.
pub data Survey { marks: Marks }

// All that lies beyond the chart is shore.
pub fn Survey.at(self, cell: Cell) -> Mark {
  index = index_of(cell) else return :shore
  @marks[index]
}

pub fn Survey.cells_with(self, mark: Mark) -> List<Cell> {
  claim every cell: Cell {
    result.has(cell) == (index_of(cell) is not none and @at(cell) == mark)
  }

  var found = List<Cell>()
  for index, held in @marks {
    invariant every cell: Cell {
      found.has(cell) == (index_of(cell) is some(i) and i < index and @marks[i] == mark)
    }

    if held == mark { found.push(cell_of(index)) }
  }

  found
}

pub fn Survey.chart(self) -> Chart { Chart(cell => @at(cell).ground) }

// The sea in which a race here begins, without any bubble that has strayed from its raft.
pub fn Survey.sea(self) -> Sea {
  Sea.of(@chart(), @raft(:player), @raft(:rival), @cells_with(:loose_bubble))
    else panic("each cell has just one mark")
}

fn Survey.raft(self, side: Side) -> Raft {
  Raft(@cells_with(snail_of(side))[0], @cells_with(bubble_of(side)))
}

// Nothing paints over a snail, and a snail's brush moves that snail, leaving water.
pub fn Survey.painted(self, cell: Cell, brush: Mark) -> Survey {
  spec is_refused = index_of(cell) is none or @at(cell).is_snail()
  claim if is_refused { result == self } else { result.at(cell) == brush }
  claim every i in 0..@marks.size {
    if not is_refused and index_of(cell) != i {
      result.marks[i]
        == if brush.is_snail() and @marks[i] == brush { Mark.water } else { @marks[i] }
    }
  }

  index = index_of(cell) else return self
  if @marks[index].is_snail() { return self }
  var marks: List<Mark> = copy @marks
  if brush.is_snail() and marks.find(brush) is some(left) { marks[left] = :water }
  marks[index] = brush
  Survey { marks }
}
