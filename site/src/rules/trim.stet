// The one change that a snail makes to its raft each turn.
import ./hex { Cell }
import ./raft { Raft }
import ./sea { Sea, Side }

// A snail can't add a bubble to a raft of this size. To grow further, it has to collect them.
pub const full_raft = 6

pub type Trim = add(Cell) | move(from: Cell, to: Cell) | pop(Cell)

pub fn Trim.taken(self) -> Cell? {
  match self {
    :add(_) => none
    :move(cell, _) | :pop(cell) => cell
  }
}

pub fn Trim.placed(self) -> Cell? {
  match self {
    :add(cell) | :move(_, cell) => cell
    :pop(_) => none
  }
}

// How many more bubbles there are afterward.
pub spec fn Trim.growth(self) -> Int {
  match self {
    :add(_) => 1
    :move(_, _) => 0
    :pop(_) => -1
  }
}

pub fn Trim.is_allowed(self, sea: Sea, side: Side) -> Bool {
  // No trim takes a snail's own bubble or someone else's, or puts one where there's no room.
  claim if result and @taken() is some(from) {
    sea.raft(side).has(from) and from != sea.raft(side).snail()
  }

  claim if result and @placed() is some(to) { sea.chart.is_open(to) and not sea.has_bubble(to) }
  claim if result and self is :add(_) { sea.raft(side).size() < 6 }

  raft = sea.raft(side)
  match self {
    :add(to) => raft.size() < full_raft and sea.is_vacant(to) and raft.touches(to)
    :move(from, to) =>
      raft.has_on_rim(from) and sea.is_vacant(to) and raft.without(from).touches(to)
    :pop(from) => raft.has_on_rim(from)
  }
}

// None is a pass, which is only for a snail that has no trim to make.
pub spec fn is_playable(trim: Trim?, sea: Sea, side: Side) -> Bool {
  match trim {
    some(chosen) => chosen.is_allowed(sea, side)
    none => allowed_trims(sea, side).is_empty()
  }
}

// The vacant cells around a raft, where a bubble could join it.
pub fn berths(sea: Sea, raft: Raft) -> List<Cell> {
  claim every cell: Cell {
    result.has(cell) == (sea.is_vacant(cell) and raft.touches(cell))
  }

  var found = List<Cell>()
  around = raft.bubbles.flat_map(bubble => bubble.neighbors())
  prove every cell: Cell {
    if sea.is_vacant(cell) { around.has(cell) == raft.touches(cell) }
  }

  for i, cell in around {
    invariant every other: Cell {
      found.has(other) == (around[..i].has(other) and sea.is_vacant(other))
    }

    if not found.has(cell) and sea.is_vacant(cell) { found.push(cell) }
  }

  found
}

pub fn allowed_trims(sea: Sea, side: Side) -> List<Trim> {
  claim every trim: Trim { result.has(trim) == trim.is_allowed(sea, side) }

  raft = sea.raft(side)
  var trims = List<Trim>()
  if raft.size() < full_raft {
    for to in berths(sea, raft) { trims.push(:add(to)) }
  }

  for i, from in raft.bubbles {
    invariant every trim: Trim {
      trims.has(trim)
        == (trim.is_allowed(sea, side)
          and if trim.taken() is some(cell) { raft.bubbles[..i].has(cell) })
    }

    trims.append(trims_taking(sea, side, from))
  }

  trims
}

// The ways to move or pop one bubble.
fn trims_taking(sea: Sea, side: Side, from: Cell) -> List<Trim> {
  claim every trim: Trim {
    result.has(trim) == (trim.taken() == from and trim.is_allowed(sea, side))
  }

  if not sea.raft(side).has_on_rim(from) { return [] }
  places = berths(sea, sea.raft(side).without(from))
  moves = places.map(to => Trim.move(from, to))
  prove every to: Cell { places.has(to) == Trim.move(from, to).is_allowed(sea, side) }
  prove every to in places { moves.has(:move(from, to)) }
  moves + [Trim.pop(from)]
}
