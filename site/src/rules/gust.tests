import random
import ./helpers { Waters, drawn, random_sea }
import ./model { Model, listing }
import ./passage { Passage }
import ./sketch { sea_from }
import ./wind { Force }

fn blown(sketch: Str, heading: Heading = :east, force: Force = :gale) -> Text {
  var sea = sea_from(sketch)
  blow(edit sea, Wind { heading, force }, (_, _) => {})
  drawn(sea)
}

fn beats(sketch: Str, force: Force) -> List<Beat> {
  Passage(sea_from(sketch), Wind { heading: :east, force }).legs.map(leg => leg.beat)
}

// Gives each snail the other's raft.
fn swapped(sketch: Str) -> Text {
  sea = sea_from(sketch)
  drawn(Sea.of(sea.chart, sea.rival, sea.player, sea.loose) else panic("no bubble has moved"))
}

test "the wider raft goes further" {
  expect blown("P . . .\n p . . .\nr R . .") == ". . P .\n . . p .\n. r R ."
}

test "loose bubbles don't count toward a sail, and don't drift" {
  expect blown("P . . . o\n . . . . o\nR . . . o") == ". P . . o\n . . . . o\n. R . . o"
}

test "rafts that are nose to tail sail on together, whichever leads" {
  expect blown("P R . .") == ". P R ."
  expect blown("R P . .") == ". R P ."
}

test "a bigger raft shoves a smaller one" {
  expect blown("P R . .\n p . . .", force: :breeze) == ". P R .\n . p . ."
  expect blown("R P . .\n r . . .", force: :breeze) == ". R P .\n . r . ."
}

test "a raft of the same size blocks the way" {
  sketch = each("P R r .\n p . . .", "R P p .\n r . . .")
  expect blown(sketch, force: :breeze) == sketch
}

test "a raft that's aground can't be shoved" {
  expect blown("P R # .\n p . . .") == "P R # .\n p . . ."
}

test "a shove can scrape a bubble off on a reef" {
  before = """
    . . . r #
     p P R . .
    . p . . .
    """
  after = """
    . . . o #
     . p P R .
    . . p . .
    """
  expect blown(before, force: :breeze) == after
}

test "a raft collects what it comes to rest against" {
  expect blown("P . o o . R") == ". P p p . R"
}

test "the rival collects a piece that both come to rest against" {
  expect blown("P o R", force: :breeze) == "P r R"
}

test "a bubble that has just been pinched off stays loose, though it touches" {
  expect blown(". p # R\n P . . .", force: :breeze) == ". o # R\n . P . ."
}

test "a pinched bubble stays loose even where a loose one lay when the gust began" {
  // The veer takes the loose bubble along, and puts one of the raft's own in front of the reef.
  before = """
    P . . . R
     p . . . .
    . p . . .
     . o # . .
    . . . . .
    """
  after = """
    . . . . R
     . P . . .
    . . p . .
     . o # . .
    . . o . .
    """
  expect blown(before, force: :breeze) == after
}

test "a snail isn't blown past the food" {
  expect blown("P * . R\n p . . .") == ". P . R\n . p . ."
}

test "hooked rafts that are blown the same way sail together" {
  before = """
    . . R r r . . .
     p r p . . . . .
    . P p . . . . .
    """
  after = """
    . . . . R r r .
     . . p r p . . .
    . . . P p . . .
    """
  expect blown(before) == after
  expect beats(before, :gale) == [:steps(:moved, :moved), :steps(:moved, :moved), :lull]
}

test "the bigger of two hooked rafts shoves, once the other has no step" {
  before = """
    . . R . . . .
     p r p . . . .
    . P p . . . .
     . p . . . . .
    """
  after = """
    . . . . R . .
     . . p r p . .
    . . . P p . .
     . . . p . . .
    """
  expect blown(before, force: :breeze) == after
  expect beats(before, :breeze)
    == [:steps(:moved, :moved), :steps(:blocked, none), :shove(:player), :lull]
  expect blown(swapped(before), force: :breeze) == swapped(after)
  expect beats(swapped(before), :breeze)
    == [:steps(:moved, :moved), :steps(none, :blocked), :shove(:rival), :lull]
}

test "a hooked raft that's no bigger is blocked, if the other has no step" {
  sketch = """
    . . R r r r . .
     p r p . . . . .
    . P p . . . . .
     . p . . . . . .
    """
  expect blown(sketch, force: :light) == sketch
  expect beats(sketch, :light) == [:steps(:blocked, none), :lull]
}

test "hooked rafts jam on a reef, and lose nothing" {
  before = """
    . . R r r . .
     p r p . # . .
    . P p . . . .
    """
  after = """
    . . . R r r .
     . p r p # . .
    . . P p . . .
    """
  expect blown(before) == after
  expect beats(before, :gale) == [:steps(:moved, :moved), :steps(:blocked, :blocked), :lull]
}

test "hooked rafts take along what they touch, and the rival gets what both touch" {
  before = """
    . . R o . . .
     p r p . . . .
    . P p o . . .
    """
  after = """
    . . . R r . .
     . p r p . . .
    . . P p p . .
    """
  expect blown(before, force: :breeze) == after
}

test "rafts can be hooked by a loose piece that each would carry into the other" {
  before = """
    o R .
     o . .
    o P .
    """
  after = """
    . r R
     . r .
    . r P
    """
  expect blown(before) == after
}

test "a snagged loose bubble stays behind, and only jams the pair if it holds up a raft" {
  expect blown(". . R . .\n p r p . .\n. P p . .\n o # . . .", force: :breeze)
    == ". . . R .\n . p r p .\n. . P p .\n o # . . ."
  jammed = ". . R . .\n p r p o #\n. P p . ."
  expect beats(jammed, :breeze) == [:steps(:blocked, :blocked), :lull]
}

test "in any wind and any sea, each beat is the same as the model's" (seed: Int) {
  set_time_limit(2m)
  var rng = random.new(seed)
  sea = random_sea(edit rng, each(Waters.all))
  start = Model.of(sea)
  for heading in Heading.all {
    for force in Force.all {
      wind = Wind { heading, force }
      var model = copy start
      expect Passage(sea, wind).legs.map(leg => (leg.beat, listing(leg.after)))
        == model.blow(wind).map(frame => (frame.beat, frame.listing()))
    }
  }
}
