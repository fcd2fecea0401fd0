// How a raft's shape turns the wind into a course.
import ./hex { Heading }
import ./raft { Raft }

// A sail steers once it has this many more lanes on one side of the snail than on the other.
pub const lean_to_veer = 2

// A wind pushes a raft one cell for each lane of its width, less its `slack`.
pub table Force | slack: Int | label: Str {
  light         | 2          | "Light air"
  breeze        | 1          | "Breeze"
  gale          | 0          | "Gale"
}

pub data Wind { heading: Heading, force: Force }

// How many lanes a raft reaches to each side of its snail, looking downwind.
pub data Sail { left: Int, right: Int }

pub fn Sail.of(raft: Raft, wind: Heading) -> Sail {
  spec middle = raft.snail().lane(wind)
  claim result.left >= 0 and result.right >= 0
  claim every bubble in raft.bubbles { -result.left <= bubble.lane(wind) - middle <= result.right }
  claim any bubble in raft.bubbles { bubble.lane(wind) == middle - result.left }
  claim any bubble in raft.bubbles { bubble.lane(wind) == middle + result.right }

  snail_lane = raft.snail().lane(wind)
  var left = 0, right = 0
  for bubble in raft.bubbles {
    left = max(left, snail_lane - bubble.lane(wind))
    right = max(right, bubble.lane(wind) - snail_lane)
  }

  Sail { left, right }
}

pub fn Sail.width(self) -> Int { @left + 1 + @right }

pub fn Sail.push(self, force: Force) -> Int { max(@width() - force.slack, 0) }

// This is -1 for a veer to the left, 1 for one to the right, and otherwise 0.
pub fn Sail.veer(self) -> Int {
  if @left - @right >= lean_to_veer { -1 } else if @right - @left >= lean_to_veer { 1 } else { 0 }
}

// The steps that this wind gives a raft. Only the first one veers.
pub fn Wind.course(self, raft: Raft) -> List<Heading> {
  spec reach = Sail.of(raft, @heading)
  spec slack = match @force {
    :gale => 0
    :breeze => 1
    :light => 2
  }

  claim result.size == max(reach.left + 1 + reach.right - slack, 0)
  claim every i in 1..result.size { result[i] == @heading }

  // The first step goes into the next lane on a side that has at least two more, and otherwise
  // keeps its lane. Either way, it goes downwind.
  spec lean = reach.right - reach.left
  claim if result.first() is some(first) {
    first.lanes_crossed(@heading) == (if lean >= 2 { 1 } else if lean <= -2 { -1 } else { 0 })
      and first.is_downwind(@heading)
  }

  sail = Sail.of(raft, @heading)
  List.filled_by(sail.push(@force), i => if i == 0 {
    @heading.turned(sail.veer())
  } else {
    @heading
  })
}
