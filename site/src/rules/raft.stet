import ./hex { Cell, Heading }

// The snail hangs under the first bubble.
pub type Raft { pub readonly bubbles: List<Cell> }
  claim @bubbles.size >= 1
  // Each bubble touches an earlier one, so a chain of them leads back to the snail.
  claim every i in 1..@bubbles.size {
    any j in 0..i { @bubbles[j].is_beside(@bubbles[i]) }
  }
  claim every i in 0..@bubbles.size {
    every j in 0..i { @bubbles[j] != @bubbles[i] }
  }

// The raft of a snail, with all of the `foam` that's connected to it.
pub fn Raft.new(snail: Cell, foam: [Cell]) -> Raft {
  claim result.snail() == snail
  claim every bubble in result.bubbles { bubble == snail or foam.has(bubble) }
  claim every bubble in result.bubbles {
    every other in foam {
      if bubble.touches(other) { result.has(other) }
    }
  }

  var bubbles: List<Cell> = [snail]
  var done = 0
  while done < bubbles.size {
    bubble = bubbles[done]
    for other in foam {
      if bubble.touches(other) and not bubbles.has(other) { bubbles.push(other) }
    }

    done += 1
  }

  Raft { bubbles }
}

pub fn Raft.snail(self) -> Cell { @bubbles[0] }

pub fn Raft.size(self) -> Int { @bubbles.size }

pub fn Raft.has(self, cell: Cell) -> Bool { @bubbles.has(cell) }

// The snail's own bubble is never part of the rim, since it can't be moved or popped.
pub fn Raft.has_on_rim(self, cell: Cell) -> Bool {
  cell != @snail() and @has(cell) and cell.neighbors().any(next => not @has(next))
}

pub fn Raft.touches(self, cell: Cell) -> Bool { @bubbles.any(bubble => bubble.touches(cell)) }

// What stays with the snail once this bubble has gone.
pub fn Raft.without(self, gone: Cell) -> Raft {
  Raft(@snail(), @bubbles.filter(bubble => bubble != gone))
}

// This raft, with all of the `foam` that's connected to it.
pub fn Raft.joined(self, foam: [Cell]) -> Raft {
  claim result.snail() == @snail()
  claim every bubble in @bubbles { result.has(bubble) }
  claim every bubble in result.bubbles { @has(bubble) or foam.has(bubble) }
  claim every bubble in result.bubbles {
    every other in foam {
      if bubble.touches(other) { result.has(other) }
    }
  }

  whole = Raft(@snail(), @bubbles + foam)
  proof holds_all_of(whole, self, @size())
  whole
}

pub fn Raft.shifted(self, heading: Heading) -> Raft {
  claim result.bubbles == @bubbles.map(bubble => bubble.toward(heading))

  Raft { bubbles: @bubbles.map(bubble => bubble.toward(heading)) }
}

// If `whole` has a raft's snail, and every bubble of it that it touches, then it has the
// first `count` of them, whatever that is.
pub proof fn holds_all_of(whole: Raft, raft: Raft, count: Int) {
  require 1 <= count <= raft.bubbles.size
  require whole.has(raft.snail())
  require every bubble in whole.bubbles {
    every other in raft.bubbles {
      if bubble.touches(other) { whole.has(other) }
    }
  }

  claim every i in 0..count { whole.has(raft.bubbles[i]) }

  if count > 1 { holds_all_of(whole, raft, count - 1) }
}
