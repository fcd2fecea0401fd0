const snail = Cell { q: 0, r: 0 }

fn east(q: Int) -> Cell { Cell { q, r: 0 } }

test "a raft takes the foam that's connected to its snail, in whatever order it's given" {
  expect Raft(snail, [east(2), east(4), east(1), east(1)]).bubbles == [snail, east(1), east(2)]
}

test "losing a link loses all that hung from it" {
  expect Raft(snail, [east(-1), east(1), east(2)]).without(east(1)).bubbles == [snail, east(-1)]
}

test "neither the snail nor a surrounded bubble is on the rim" {
  raft = Raft(snail, east(1).neighbors() + [east(1)])
  expect raft.bubbles.filter(bubble => not raft.has_on_rim(bubble)) == [snail, east(1)]
}
