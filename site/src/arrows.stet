// The arrow keys, which move the aim on either canvas.
import widgets/shortcuts { Command }
import ./rules/chart { cell_at, column_of, columns, rows }
import ./rules/hex { Cell }

// Each is named as its key is. `x` goes across the screen, and `y` down it.
pub table Arrow | x: Int | y: Int {
  left          | -1     | 0
  right         | 1      | 0
  up            | 0      | -1
  down          | 0      | 1
}

// A command for each arrow, which gives a canvas's own `order` to aim that way.
pub fn aiming_commands<T>(order: fn(Arrow) -> T) -> List<Command<T>> {
  Arrow.all.map(arrow => Command { id: order(arrow), label: "Aim {arrow.name}", keys: arrow.name })
}

// The next cell that way on the screen. An aim stops at the edge of the chart.
pub fn Arrow.next_to(self, cell: Cell) -> Cell {
  // On a tall screen a lagoon stands on end, with east at the top.
  (east, south) = if Window.matches_media("(orientation: portrait)") { (-@y, @x) } else { (@x, @y) }
  cell_at((column_of(cell) + east).clamp(0, columns - 1), (cell.r + south).clamp(0, rows - 1))
}
