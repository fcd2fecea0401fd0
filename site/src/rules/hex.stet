// The sea is a grid of hexagons, because that's how bubbles pack.

// `q` counts cells to the east, and `r` counts them to the south-east.
pub data Cell { q: Int, r: Int }

// These go clockwise.
pub table Heading | q: Int | r: Int | label: Str {
  east            | 1      | 0      | "east"
  south_east      | 0      | 1      | "south-east"
  south_west      | -1     | 1      | "south-west"
  west            | -1     | 0      | "west"
  north_west      | 0      | -1     | "north-west"
  north_east      | 1      | -1     | "north-east"
}

// Turns clockwise by sixths of a circle.
pub fn Heading.turned(self, sixths: Int) -> Heading {
  Heading.all[(Int(self) + sixths).floor_mod(6)]
}

pub fn Cell.toward(self, heading: Heading) -> Cell { Cell { q: @q + heading.q, r: @r + heading.r } }

pub fn Cell.neighbors(self) -> List<Cell> {
  claim every cell: Cell {
    result.has(cell)
      == any heading: Heading { cell.q == @q + heading.q and cell.r == @r + heading.r }
  }

  Heading.all.map(heading => @toward(heading))
}

// This is `touches` for the claim on Raft, which mustn't be able to overflow.
pub spec fn Cell.is_beside(self, other: Cell) -> Bool {
  (q, r) = (other.q - @q, other.r - @r)
  -1 <= q <= 1 and -1 <= r <= 1 and q != r
}

pub fn Cell.touches(self, other: Cell) -> Bool {
  claim result == @is_beside(other)
  claim result == any heading: Heading { other.q == @q + heading.q and other.r == @r + heading.r }

  (q, r) = (other.q - @q, other.r - @r)
  -1 <= q <= 1 and -1 <= r <= 1 and q != r
}

// The fewest steps from here to there.
pub spec fn Cell.distance_to(self, other: Cell) -> Int {
  (q, r) = (other.q - @q, other.r - @r)
  max(max(q.abs(), r.abs()), (q + r).abs())
}

// A lane is a line of cells that runs with the wind. Looking downwind, their numbers rise from left
// to right.
pub fn Cell.lane(self, wind: Heading) -> Int {
  claim result == wind.q * @r - wind.r * @q

  match wind {
    :east => @r
    :south_east => -@q
    :south_west => -@q - @r
    :west => -@r
    :north_west => @q
    :north_east => @q + @r
  }
}

// How many lanes of a wind a step this way crosses, to the right.
pub spec fn Heading.lanes_crossed(self, wind: Heading) -> Int { wind.q * @r - wind.r * @q }

// Whether this is less than a right angle from the wind.
pub spec fn Heading.is_downwind(self, wind: Heading) -> Bool {
  2 * @q * wind.q + @q * wind.r + @r * wind.q + 2 * @r * wind.r > 0
}
