import ./hex { Cell }

// A straight raft that runs from north-west to south-east, with its snail at 0.
fn line(from: Int, to: Int) -> Raft {
  Raft(Cell { q: 0, r: 0 }, List.filled_by(to - from + 1, i => Cell { q: 0, r: from + i }))
}

fn easterly(force: Force) -> Wind { Wind { heading: :east, force } }

test "a line is wide across the wind, and narrow along it" {
  expect Heading.all.map(wind => Sail.of(line(-2, 2), wind).width()) == [5, 1, 5, 5, 1, 5]
}

test "a gale gives a cell for each lane, and weaker winds give fewer" {
  expect Force.all.map(force => easterly(force).course(line(-1, 2)).size) == [2, 3, 4]
  expect Force.all.map(force => easterly(force).course(line(0, 0)).size) == [0, 0, 1]
  expect Force.all.map(force => easterly(force).course(line(-4, 4)).size) == [7, 8, 9]
}

test "a lopsided sail veers toward its longer side, for one step" {
  expect easterly(:light).course(line(-1, 2)) == [:east, :east]
  expect easterly(:light).course(line(-1, 3)) == [:south_east, :east, :east]
  expect easterly(:light).course(line(-3, 1)) == [:north_east, :east, :east]
}

test "the width is the number of lanes that hold a bubble" (walk: List<Heading>, wind: Heading) {
  var cells: List<Cell> = [Cell { q: 0, r: 0 }]
  for i, heading in walk { cells.push(cells[i].toward(heading)) }
  lanes = Set.of(cells.map(cell => cell.lane(wind)))
  expect Sail.of(Raft(cells[0], cells), wind).width() == lanes.size
}
