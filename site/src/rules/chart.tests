import random
import ./helpers { random_sea }
import ./model { Model }
import ./sea { Side }
import ./sketch { sea_from }

test "every cell is found where it's listed" {
  for index, cell in all_cells() { expect index_of(cell) == index }
  expect index_of(each(cell_at(-1, 3), cell_at(columns, 3), cell_at(3, -1), cell_at(3, rows)))
    is none
}

test "the distance to the food goes round reefs" {
  sketch = """
    P # * . R
     . # . . .
    . . . . .
    """
  sea = sea_from(sketch)
  expect (sea.distance_to_food(:player), sea.distance_to_food(:rival)) == (5, 2)
}

test "in any sea, the distance to the food is the model's" (seed: Int, side: Side) {
  var rng = random.new(seed)
  sea = random_sea(edit rng, :rich)
  expect sea.distance_to_food(side) == (Model.of(sea).distance_to_food(side) else unreachable)
}
