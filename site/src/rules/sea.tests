import ./chart { cell_at }
import ./helpers { drawn }
import ./sketch { sea_from }

fn step_east(sketch: Str) -> (Step, Text) {
  var sea = sea_from(sketch)
  step = sea.step(:player, :east)
  (step, drawn(sea))
}

test "a sea can't be made with two bubbles in a cell, or one on a reef" {
  sea = sea_from("P R . #")
  (player, rival, water, reef) =
    (sea.player.snail(), sea.rival.snail(), cell_at(2, 0), cell_at(3, 0))
  expect Sea.of(sea.chart, sea.player, sea.rival, [water]) is not none
  expect Sea.of(sea.chart, sea.player, sea.player, []) is none
  expect Sea.of(sea.chart, sea.player, sea.rival, [water, each(water, player, rival, reef)]) is none
}

test "a raft in open water keeps its shape" {
  before = """
    p p . . R
     P . . . .
    . p . . .
    """
  after = """
    . p p . R
     . P . . .
    . . p . .
    """
  expect step_east(before) == (:moved, after)
}

test "a reef pinches off the bubbles in its lane, and those that hung from them" {
  before = """
    . p . . R
     p p # . .
    p P . . .
    """
  after = """
    . o . . R
     o o # . .
    . p P . .
    """
  expect step_east(before) == (:moved, after)
}

test "the shore pinches as a reef does" {
  expect step_east("R . p\n . P .") == (:moved, "R . o\n . . P")
}

test "a raft runs aground if its snail's own lane is snagged" {
  sketch = each("p P # R", "P p # R", "P p o # R", "R . p P")
  expect step_east(sketch) == (:aground, sketch)
}

test "a raft can't step into the other" { expect step_east("P p r R .") == (:blocked, "P p r R .") }

test "a raft takes along a whole piece that it touches" {
  expect step_east("P o o . . o R") == (:moved, ". P p p . o R")
}

test "collecting leaves the exceptions, and bubbles that don't touch" {
  var sea = sea_from("o P o o . o R")
  sea.collect(:player, [Cell { q: 0, r: 0 }])
  expect drawn(sea) == "o P p p . o R"
}
