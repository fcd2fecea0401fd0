// Reads a sea from a picture in text, which has a word of one character for each cell.
//
//     P  the player's snail    p  one of its bubbles    o  a loose bubble    *  food
//     R  the rival's snail     r  one of its bubbles    #  reef    ~  shore  .  water
import ./chart { Chart, Ground, cell_at }
import ./hex { Cell }
import ./raft { Raft }
import ./sea { Sea }

table ground_of(mark: u8) -> Ground {
  '~'  => :shore
  '#'  => :reef
  '*'  => :food
  else => :water
}

// Sketches are part of the program, so a bad one panics.
pub fn sea_from(sketch: Str) -> Sea {
  var marks = Map<Cell, u8>()
  for row, line in sketch.lines() {
    for column, word in line.words().list() { marks[cell_at(column, row)] = word[0] }
  }

  grounds = Chart(cell => ground_of(marks.get(cell) else '~'))
  player = Raft(marked(marks, 'P')[0], marked(marks, 'p'))
  rival = Raft(marked(marks, 'R')[0], marked(marks, 'r'))
  Sea.of(grounds, player, rival, marked(marks, 'o')) else panic("each cell has just one mark")
}

fn marked(marks: Map<Cell, u8>, mark: u8) -> List<Cell> {
  marks.keys().filter(cell => marks.get(cell) == mark)
}
