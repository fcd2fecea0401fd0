// Where cells are in the picture. Its unit is the distance between two neighbors.
import math { tau }
import ../rules/chart { all_cells }
import ../rules/hex { Cell, Heading }

pub const width = 24.0
pub const height = 12.4
pub const lane_width = 0.8660254

pub data Point { x: F64, y: F64 }

pub const origin = Point { x: 0.0, y: 0.0 }

pub fn center(cell: Cell) -> Point {
  Point { x: 1.0 + F64(cell.q) + F64(cell.r) / 2.0, y: 1.0 + F64(cell.r) * lane_width }
}

pub fn angle(heading: Heading) -> F64 { F64(Int(heading)) * tau / 6.0 }

pub fn Point.along(self, radians: F64, distance: F64) -> Point {
  Point { x: @x + radians.cos() * distance, y: @y + radians.sin() * distance }
}

pub fn Point.toward(self, other: Point, share: F64) -> Point {
  Point { x: @x + (other.x - @x) * share, y: @y + (other.y - @y) * share }
}

pub fn Point.seen_from(self, other: Point) -> Point { Point { x: @x - other.x, y: @y - other.y } }

pub fn Point.distance_to(self, other: Point) -> F64 { (@x - other.x).hypot(@y - other.y) }

// The size of the canvas, in pixels.
pub data Screen { width: F64, height: F64 }

// On a tall screen the lagoon stands on end, with east at the top.
pub fn Screen.is_upright(self) -> Bool { @height > @width }

pub fn Screen.scale(self) -> F64 { max(@width, @height) / width }

pub fn Screen.cell_under(self, x: F64, y: F64) -> Cell? {
  (east, south) = if @is_upright() { (@height - y, x) } else { (x, y) }
  point = Point { x: east / @scale(), y: south / @scale() }
  nearest = try all_cells().min_by(cell => center(cell).distance_to(point))
  if center(nearest).distance_to(point) < 0.6 { nearest } else { none }
}

// The cells that a pointer crosses on a straight line, in order. A quick drag is only reported now
// and then, and a wall mustn't have gaps.
pub fn Screen.cells_along(self, from: Point, to: Point) -> List<Cell> {
  count = (from.distance_to(to) / @scale() * 4.0).to_int_clamped(0, 1000) + 1
  points = List.filled_by(count, i => from.toward(to, F64(i + 1) / F64(count)))
  Set.of(points.filter_map(point => @cell_under(point.x, point.y))).keys()
}
