import random
import ./chart { cell_at }
import ./helpers { Waters, random_sea }
import ./model { Model }
import ./sketch { sea_from }

test "each leg says where bubbles were lost and gained" {
  sketch = """
    p # . . . R
     P . . . . .
    . p . o . .
    """
  passage = Passage(sea_from(sketch), Wind { heading: :east, force: :gale })
  expect passage.legs.map(leg => leg.moves(:player)) == [true, true, true, false]
  expect passage.legs[0].lost(:player) == [cell_at(0, 0)]
  expect passage.legs[1].gained(:player) == [cell_at(3, 2)]
  expect passage.legs[2].lost(:player) == [] and passage.legs[2].gained(:player) == []
  expect passage.legs[0].step(:rival) == :aground
}

test "a raft is still blocked if its shove makes no room" {
  // It veers into the rival, whose bubble is scraped off on the reef and stays in the way.
  sketch = """
    . . P p .
     . R r p p
    . . . # p
    """
  passage = Passage(sea_from(sketch), Wind { heading: :east, force: :light })
  expect passage.legs.map(leg => leg.beat) == [:steps(:blocked, none), :shove(:player), :lull]
  expect passage.is_blocked(:player, 0)
}

fn in_order(cells: [Cell]) -> List<Cell> { cells.sorted_by(cell => (cell.r, cell.q)) }

test "in any sea, the losses, gains and tracks that the page shows are the model's" (
  seed: Int,
  waters: Waters,
  wind: Wind,
) {
  var rng = random.new(seed)
  sea = random_sea(edit rng, waters)
  var model = Model.of(sea)
  (passage, frames) = (Passage(sea, wind), model.blow(wind))
  for side in Side.all {
    var track: List<Cell> = [sea.raft(side).snail()]
    for i, frame in frames {
      (lost, gained) = frame.lost_and_gained(side)
      expect in_order(passage.legs[i].lost(side)) == in_order(lost)
      expect in_order(passage.legs[i].gained(side)) == in_order(gained)
      if track.last() != frame.snail(side) { track.push(frame.snail(side)) }
    }

    expect passage.track(side) == track
  }
}
