// The lattice that every twig follows. x grows to the right, and y grows upward.

pub data Point { x: Int, y: Int }

pub const origin = Point { x: 0, y: 0 }

pub fn Point.plus(self, other: Point) -> Point { Point { x: @x + other.x, y: @y + other.y } }

pub fn Point.minus(self, other: Point) -> Point { Point { x: @x - other.x, y: @y - other.y } }

pub fn Point.squared_distance(self, other: Point) -> Int {
  gap = @minus(other)
  gap.x * gap.x + gap.y * gap.y
}

// The eight ways that a transit line may run, counterclockwise.
pub table Heading | dx: Int | dy: Int {
  east            | 1       | 0
  north_east      | 1       | 1
  north           | 0       | 1
  north_west      | -1      | 1
  west            | -1      | 0
  south_west      | -1      | -1
  south           | 0       | -1
  south_east      | 1       | -1
}

// Turns counterclockwise by this many eighths of a circle.
pub fn Heading.turned(self, eighths: Int) -> Heading {
  Heading.all[(Int(self) + eighths).floor_mod(8)]
}

pub fn Point.step(self, heading: Heading) -> Point {
  Point { x: @x + heading.dx, y: @y + heading.dy }
}

// Whether two points are one step apart: level, upright or at 45 degrees.
pub spec fn is_step(from: Point, to: Point) -> Bool {
  from != to and -1 <= to.x - from.x <= 1 and -1 <= to.y - from.y <= 1
}

// Returns the heading of a single step.
pub fn heading_between(from: Point, to: Point) -> Heading {
  Heading.all.first_where(heading => from.step(heading) == to) else panic("not a single step")
}

// Returns twice the middle of a step. Two steps have the same one just when they lie on top of each
// other, or are the two diagonals of one square.
pub fn doubled_middle(from: Point, to: Point) -> Point { from.plus(to) }

// Cuts the way from one coordinate to another into equal parts, and goes along some of them. The
// result is multiplied by `parts`, which keeps it whole.
pub spec fn along(from: Int, to: Int, gone: Int, parts: Int) -> Int {
  from * parts + (to - from) * gone
}

// However finely the steps a-b and c-d are cut, any point that they share is an end of both.
pub spec fn only_meet_at_ends(a: Point, b: Point, c: Point, d: Point) -> Bool {
  every parts: Int, one: Int, other: Int {
    if 0 <= one <= parts
        and 0 <= other <= parts
        and along(a.x, b.x, one, parts) == along(c.x, d.x, other, parts)
        and along(a.y, b.y, one, parts) == along(c.y, d.y, other, parts) {
      (one == 0 or one == parts) and (other == 0 or other == parts)
    }
  }
}

// Comparing middles is enough to find every meeting between lattice points.
pub proof fn middles_tell_all(a: Point, b: Point, c: Point, d: Point) {
  require is_step(a, b), is_step(c, d)
  require a.x + b.x != c.x + d.x or a.y + b.y != c.y + d.y
  claim only_meet_at_ends(a, b, c, d)
}

expect Heading.east.turned(-1) == :south_east
expect heading_between(origin, Point { x: -1, y: 1 }) == :north_west
