import random
import ./chart { cell_at }
import ./helpers { Waters, drawn, random_sea }
import ./model { Model, listing }
import ./sketch { sea_from }

fn at(column: Int) -> Cell { cell_at(column, 0) }

// Returns none if the trim is refused.
fn trimmed(sketch: Str, trim: Trim) -> Text? {
  var sea = sea_from(sketch)
  if sea.trim(:player, trim) { drawn(sea) } else { none }
}

expect trimmed("P p . . R", :add(at(2))) == "P p p . R"
expect trimmed(". P p . R", :move(at(2), at(0))) == "p P . . R"
expect trimmed("P p p . R", :pop(at(2))) == "P p . . R"

test "what hung from a bubble floats loose when it's taken away" {
  expect trimmed("P p p p . R", :pop(at(1))) == "P . o o . R"
  expect trimmed(". P p p . R", :move(at(2), at(0))) == "p P . o . R"
}

test "a new bubble can reach out for a loose piece" {
  expect trimmed("P . o o . R", :add(at(1))) == "P p p p . R"
}

test "a bubble only goes on vacant water beside the raft" {
  sketch = each("P # . R", "P ~ . R", "P r R .", "P o . R", "P p . R", "R . . P")
  expect trimmed(sketch, :add(at(1))) is none
}

test "a moved bubble can't hang from the place that it left" {
  expect trimmed("P p . R", :move(at(1), at(2))) is none
}

test "a snail can't pop its own bubble, or the rival's" {
  expect trimmed("P p r R", :pop(at(each(0, 2, 3)))) is none
}

test "a snail adds bubbles until it has six" {
  expect trimmed(". P p p p p . R", :add(at(0))) == "p P p p p p . R"
  expect trimmed(". P p p p p p R", :add(at(0))) is none
}

test "the list of trims has every one that's allowed, once" {
  sea = sea_from(". p . # .\n . p p r R\no . P p .\n . . . . .")
  side = each(Side.all)
  cells = List.filled_by(30, i => cell_at(i % 6, i / 6))
  var expected = List<Trim>()
  for from in cells {
    expected.extend([Trim.add(from), Trim.pop(from)])
    for to in cells { expected.push(:move(from, to)) }
  }

  expected.retain(trim => trim.is_allowed(sea, side))
  listed = allowed_trims(sea, side)
  expect listed.size == expected.size and expected.all(trim => listed.has(trim))
}

// Every trim between cells that either raft holds or touches, allowed or not.
fn nearby_trims(sea: Sea) -> List<Trim> {
  bubbles = sea.player.bubbles + sea.rival.bubbles
  cells = Set.of(bubbles + bubbles.flat_map(bubble => bubble.neighbors())).keys()
  cells.flat_map(from => cells.map(to => Trim.move(from, to)) + [Trim.add(from), Trim.pop(from)])
}

test "in any sea, the model allows the same trims, and they do the same" (
  seed: Int,
  waters: Waters,
  side: Side,
) {
  set_time_limit(2m)
  var rng = random.new(seed)
  start = random_sea(edit rng, waters)
  listed = allowed_trims(start, side)
  untrimmed = Model.of(start)
  var sea = copy start, model = copy untrimmed, allowed = 0
  for trim in nearby_trims(start) {
    is_allowed = model.trim(side, trim)
    expect (trim, sea.trim(side, trim)) == (trim, is_allowed)
    if not is_allowed { continue }
    expect (trim, listing(sea)) == (trim, model.listing())
    expect listed.has(trim)
    allowed += 1
    sea = copy start
    model = copy untrimmed
  }

  expect listed.size == allowed
}
