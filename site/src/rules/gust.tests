import ./helpers { drawn }
import ./sketch { sea_from }
import ./wind { Force }

fn blown(sketch: Str, heading: Heading = :east, force: Force = :gale) -> Text {
  var sea = sea_from(sketch)
  blow(edit sea, Wind { heading, force }, (_, _) => {})
  drawn(sea)
}

test "the wider raft goes further" {
  expect blown("P . . .\n p . . .\nr R . .") == ". . P .\n . . p .\n. r R ."
}

test "loose bubbles don't count toward a sail, and don't drift" {
  expect blown("P . . . o\n . . . . o\nR . . . o") == ". P . . o\n . . . . o\n. R . . o"
}

test "rafts that are nose to tail sail on together, whichever leads" {
  expect blown("P R . .") == ". P R ."
  expect blown("R P . .") == ". R P ."
}

test "a bigger raft shoves a smaller one" {
  expect blown("P R . .\n p . . .", force: :breeze) == ". P R .\n . p . ."
  expect blown("R P . .\n r . . .", force: :breeze) == ". R P .\n . r . ."
}

test "a raft of the same size blocks the way" {
  sketch = each("P R r .\n p . . .", "R P p .\n r . . .")
  expect blown(sketch, force: :breeze) == sketch
}

test "a raft that's aground can't be shoved" {
  expect blown("P R # .\n p . . .") == "P R # .\n p . . ."
}

test "a shove can scrape a bubble off on a reef" {
  before = """
    . . . r #
     p P R . .
    . p . . .
    """
  after = """
    . . . o #
     . p P R .
    . . p . .
    """
  expect blown(before, force: :breeze) == after
}

test "a raft collects what it comes to rest against" {
  expect blown("P . o o . R") == ". P p p . R"
}

test "a bubble that has just been pinched off stays loose, though it touches" {
  expect blown(". p # R\n P . . .", force: :breeze) == ". o # R\n . P . ."
}

test "a snail isn't blown past the food" {
  expect blown("P * . R\n p . . .") == ". P . R\n . p . ."
}
