import ./chart { cell_at, columns, rows }
import ./hex { Cell }
import ./sea { Sea }

fn mark_at(sea: Sea, cell: Cell) -> Text {
  if cell == sea.player.snail() { return "P" }
  if cell == sea.rival.snail() { return "R" }
  if sea.player.has(cell) { return "p" }
  if sea.rival.has(cell) { return "r" }
  if sea.loose.has(cell) { return "o" }
  match sea.chart.ground(cell) {
    :water => "."
    :food => "*"
    :reef => "#"
    :shore => " "
  }
}

// Draws a small sea as it would be sketched.
pub fn drawn(sea: Sea) -> Text {
  var lines = List<Text>()
  for row in 0..rows {
    marks = List.filled_by(columns, column => mark_at(sea, cell_at(column, row))).join(" ")
    if not marks.is_blank() { lines.push(" ".repeat(row % 2) + marks.trim()) }
  }

  lines.join("\n")
}
