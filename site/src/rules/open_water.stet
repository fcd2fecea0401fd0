// The lagoon that's new for each luck, which strews it with reefs and foam.
import random
import ./chart { column_of, columns, rows }
import ./fault { most_loose }
import ./sketch { survey_from }
import ./survey { Mark, Survey }

const bare_sketch: Str = embed "lagoons/open_water.txt"

// These columns lie between the rafts and the food.
const first_strewn_column = 5
const last_strewn_column = 17

const reef_chance = 0.09
const foam_chance = 0.04

// Kept races and wins hold only the luck, so each luck has to go on giving the same lagoon.
pub fn survey(luck: Int) -> Survey {
  claim result.cells_with(:loose_bubble).size <= 24

  thinned(strewn(survey_from(bare_sketch), luck))
}

fn strewn(bare: Survey, luck: Int) -> Survey {
  var marks: List<Mark> = copy bare.marks
  for row in 0..rows {
    // A row has the same numbers as its mirror image, so north and south are alike.
    var rng = random.stream(luck, min(row, rows - 1 - row))

    // Reefs on every other row can never wall off the food.
    may_have_reefs = row % 2 == 0
    for column in first_strewn_column..=last_strewn_column {
      edit mark = marks[row * columns + column]
      if mark != :water { continue }
      if may_have_reefs and rng.chance(reef_chance) {
        mark = :reef
      } else if rng.chance(foam_chance) {
        mark = :loose_bubble
      }
    }
  }

  Survey { marks }
}

// Clears any foam that's over the limit. It goes from the east, a whole column at a time, so north
// and south stay alike.
fn thinned(foamy: Survey) -> Survey {
  claim if foamy.cells_with(:loose_bubble).size <= 24 { result == foamy }

  foam = foamy.cells_with(:loose_bubble)
  var cleared = copy foamy, column = columns
  while cleared.cells_with(:loose_bubble).size > most_loose {
    column -= 1
    for cell in foam {
      if column_of(cell) == column { cleared = cleared.painted(cell, :water) }
    }
  }

  cleared
}
