// The one change that a snail makes to its raft each turn.
import ./hex { Cell }
import ./raft { Raft }
import ./sea { Sea, Side }

// A snail can't add a bubble to a raft of this size. To grow further, it has to collect them.
pub const full_raft = 6

pub type Trim = add(Cell) | move(from: Cell, to: Cell) | pop(Cell)

pub fn Trim.taken(self) -> Cell? {
  match self {
    :add(_) => none
    :move(cell, _) | :pop(cell) => cell
  }
}

pub fn Trim.placed(self) -> Cell? {
  match self {
    :add(cell) | :move(_, cell) => cell
    :pop(_) => none
  }
}

// How many more bubbles there are afterward.
pub spec fn Trim.growth(self) -> Int {
  match self {
    :add(_) => 1
    :move(_, _) => 0
    :pop(_) => -1
  }
}

pub fn Trim.is_allowed(self, sea: Sea, side: Side) -> Bool {
  raft = sea.raft(side)
  match self {
    :add(to) => raft.size() < full_raft and sea.is_vacant(to) and raft.touches(to)
    :move(from, to) =>
      raft.has_on_rim(from) and sea.is_vacant(to) and raft.without(from).touches(to)
    :pop(from) => raft.has_on_rim(from)
  }
}

// The vacant cells around a raft, where a bubble could join it.
pub fn berths(sea: Sea, raft: Raft) -> List<Cell> {
  var found = List<Cell>()
  for cell in raft.bubbles.flat_map(bubble => bubble.neighbors()) {
    if not found.has(cell) and sea.is_vacant(cell) { found.push(cell) }
  }

  found
}

pub fn allowed_trims(sea: Sea, side: Side) -> List<Trim> {
  raft = sea.raft(side)
  var trims = List<Trim>()
  if raft.size() < full_raft {
    for to in berths(sea, raft) { trims.push(:add(to)) }
  }

  for from in raft.bubbles.filter(bubble => raft.has_on_rim(bubble)) {
    for to in berths(sea, raft.without(from)) { trims.push(:move(from, to)) }
    trims.push(:pop(from))
  }

  trims
}
