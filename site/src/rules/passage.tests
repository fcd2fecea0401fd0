import ./chart { cell_at }
import ./sketch { sea_from }

test "each leg says where bubbles were lost and gained" {
  sketch = """
    p # . . . R
     P . . . . .
    . p . o . .
    """
  passage = Passage(sea_from(sketch), Wind { heading: :east, force: :gale })
  expect passage.legs.map(leg => leg.moves(:player)) == [true, true, true, false]
  expect passage.legs[0].lost(:player) == [cell_at(0, 0)]
  expect passage.legs[1].gained(:player) == [cell_at(3, 2)]
  expect passage.legs[2].lost(:player) == [] and passage.legs[2].gained(:player) == []
  expect passage.legs[0].step(:rival) == :aground
}
