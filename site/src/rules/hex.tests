expect Heading.east.turned(-1) == :north_east
expect Heading.north_east.turned(1) == :east

test "a step downwind keeps its lane, and a step to the right raises it" (q: i8, r: i8) {
  (cell, wind) = (Cell { q, r }, each(Heading.all))
  expect cell.toward(wind).lane(wind) == cell.lane(wind)
  expect cell.toward(wind.turned(1)).lane(wind) == cell.lane(wind) + 1
  expect cell.toward(wind.turned(-1)).lane(wind) == cell.lane(wind) - 1
}
