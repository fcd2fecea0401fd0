// Reads a lagoon from a picture in text, which has a word of one character for each cell.
import ./chart { cell_at, columns, index_of, rows }
import ./sea { Sea }
import ./survey { Mark, Survey }

table mark_for(letter: u8) -> Mark {
  'P'  => :players_snail
  'p'  => :players_bubble
  'R'  => :rivals_snail
  'r'  => :rivals_bubble
  'o'  => :loose_bubble
  '*'  => :food
  '#'  => :reef
  '~'  => :shore
  else => :water
}

// All that a sketch leaves out is shore. Sketches are part of the program, so a bad one panics.
pub fn survey_from(sketch: Str) -> Survey {
  var marks = List.filled(columns * rows, Mark.shore)
  for row, line in sketch.lines() {
    for column, word in line.words().list() {
      index = index_of(cell_at(column, row)) else panic("a sketch fits on the chart")
      marks[index] = mark_for(word[0])
    }
  }

  Survey { marks }
}

pub fn sea_from(sketch: Str) -> Sea { survey_from(sketch).sea() }
