// What keeps a lagoon from being raced.
import ./chart { column_of, columns }
import ./hex { Cell }
import ./raft { Raft }
import ./survey { Survey }
import ./trim { full_raft }

// The result card keeps clear of these columns.
const food_columns = 6
pub const most_loose = 24

pub table Fault       | words: Str {
  bad_name_or_weather | "It needs a name and a weather number."
  no_food             | "There's no food."
  early_food          | "Food belongs in the last six columns."
  stray_bubble        | "Every bubble of a raft must join its snail."
  large_raft          | "A raft starts with six bubbles at most."
  much_foam           | "There can be 24 loose bubbles at most."
  touching_foam       | "A loose bubble can't start against a raft."
  no_way              | "Each snail needs a way to the food."
}

// A fault, and the cells to blame for it.
pub data Finding { fault: Fault, cells: List<Cell> = [] }

// The first fault in a lagoon's cells.
pub fn fault_in(survey: Survey) -> Finding? {
  food = survey.cells_with(:food)
  if food.is_empty() { return Finding { fault: :no_food } }
  early = food.filter(cell => column_of(cell) < columns - food_columns)
  if not early.is_empty() { return Finding { fault: :early_food, cells: early } }

  sea = survey.sea()
  strays = survey.cells_with(:players_bubble).filter(cell => not sea.player.has(cell))
    + survey.cells_with(:rivals_bubble).filter(cell => not sea.rival.has(cell))
  if not strays.is_empty() { return Finding { fault: :stray_bubble, cells: strays } }
  large = if_large(sea.player) + if_large(sea.rival)
  if not large.is_empty() { return Finding { fault: :large_raft, cells: large } }

  if sea.loose.size > most_loose { return Finding { fault: :much_foam, cells: sea.loose } }
  touching = sea.loose.filter(cell => sea.player.touches(cell) or sea.rival.touches(cell))
  if not touching.is_empty() { return Finding { fault: :touching_foam, cells: touching } }

  cut_off =
    [sea.player.snail(), sea.rival.snail()].filter(cell => not sea.chart.can_reach_food(cell))
  if not cut_off.is_empty() { return Finding { fault: :no_way, cells: cut_off } }
  none
}

fn if_large(raft: Raft) -> List<Cell> {
  if raft.size() > full_raft { raft.bubbles } else { [] }
}
