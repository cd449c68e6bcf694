// The lattice that every twig follows. x grows to the right, and y grows upward.

pub data Point { x: Int, y: Int }

pub const origin = Point { x: 0, y: 0 }

pub fn Point.plus(self, other: Point) -> Point { Point { x: @x + other.x, y: @y + other.y } }

pub fn Point.minus(self, other: Point) -> Point { Point { x: @x - other.x, y: @y - other.y } }

pub fn Point.squared_distance(self, other: Point) -> Int {
  gap = @minus(other)
  gap.x * gap.x + gap.y * gap.y
}

// The eight ways that a transit line may run, counterclockwise.
pub table Heading | dx: Int | dy: Int {
  east            | 1       | 0
  north_east      | 1       | 1
  north           | 0       | 1
  north_west      | -1      | 1
  west            | -1      | 0
  south_west      | -1      | -1
  south           | 0       | -1
  south_east      | 1       | -1
}

// Turns counterclockwise by this many eighths of a circle.
pub fn Heading.turned(self, eighths: Int) -> Heading {
  Heading.all[(Int(self) + eighths).floor_mod(8)]
}

pub fn Point.step(self, heading: Heading) -> Point {
  Point { x: @x + heading.dx, y: @y + heading.dy }
}

// Whether two points are one step apart: level, upright or at 45 degrees.
pub spec fn is_step(from: Point, to: Point) -> Bool {
  from != to and -1 <= to.x - from.x <= 1 and -1 <= to.y - from.y <= 1
}

// Returns the heading of a single step.
pub fn heading_between(from: Point, to: Point) -> Heading {
  Heading.all.first_where(heading => from.step(heading) == to) else panic("not a single step")
}

// Returns twice the middle of a step. Two steps have the same one just when they lie on top of each
// other, or are the two diagonals of one square.
pub fn doubled_middle(from: Point, to: Point) -> Point { from.plus(to) }

expect Heading.east.turned(-1) == :south_east
expect heading_between(origin, Point { x: -1, y: 1 }) == :north_west
