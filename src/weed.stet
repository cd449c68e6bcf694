// A tumbleweed: a tree of single steps on the lattice.

import ./grid { Heading, Point }

// Knots are the lattice points that a weed passes through. A twig joins each to its parent.
pub type Weed {
  pub readonly center: Point,
  pub readonly radius: Int,
  pub readonly knots: List<Point>,
  pub readonly parents: List<Size>,
}
  // Knot 0 is the root, which is its own parent.
  claim @parents.size == @knots.size >= 1 and @parents[0] == 0
  // Every other knot is one step from an earlier one, so a weed is all in one piece.
  claim every knot in 1..@knots.size {
    @parents[knot] < knot and grid.is_step(@knots[@parents[knot]], @knots[knot])
  }

// Where the step that ends at a knot begins.
pub spec fn stem(weed: Weed, knot: Size) -> Point { weed.knots[weed.parents[knot]] }

// Whether a twig runs straight from one point to the other, in either direction.
pub spec fn has_twig(weed: Weed, from: Point, to: Point) -> Bool {
  any knot in 1..weed.knots.size {
    (weed.knots[knot] == from and stem(weed, knot) == to)
      or (weed.knots[knot] == to and stem(weed, knot) == from)
  }
}

// No twig of one weed crosses or runs along a twig of the other between lattice points.
pub spec fn only_meet_at_knots(one: Weed, other: Weed) -> Bool {
  every ours in 1..one.knots.size, theirs in 1..other.knots.size {
    grid.only_meet_at_ends(
      stem(one, ours),
      one.knots[ours],
      stem(other, theirs),
      other.knots[theirs],
    )
  }
}

// They branch alike, and every two knots are as far apart in one as in the other.
pub spec fn has_same_shape(one: Weed, other: Weed) -> Bool {
  one.parents == other.parents and every from in 0..one.knots.size, to in 0..one.knots.size {
    span(one, from, to) == span(other, from, to)
  }
}

pub proof fn shape_carries_over(one: Weed, between: Weed, other: Weed) {
  require has_same_shape(one, between), has_same_shape(between, other)
  claim has_same_shape(one, other)
}

// The square of the distance between two knots.
pub spec fn span(weed: Weed, from: Size, to: Size) -> Int {
  across = weed.knots[to].x - weed.knots[from].x
  up = weed.knots[to].y - weed.knots[from].y
  across * across + up * up
}

// Returns a weed that's only a root, and whose center is the origin.
pub fn Weed.new(root: Point, radius: Int) -> Weed {
  Weed { center: grid.origin, radius, knots: [root], parents: [0] }
}

// Grows one step from a knot, and returns the new knot.
pub fn Weed.extend(edit self, knot: Size, heading: Heading) -> Size {
  @knots.push(@knots[knot].step(heading))
  @parents.push(knot)
  @knots.size - 1
}

// Removes the newest knots, to leave this many.
pub fn Weed.cut_back(edit self, size: Size) {
  require size >= 1

  @knots.truncate(size)
  @parents.truncate(size)
}

pub fn Weed.knot_at(self, at: Point) -> Size {
  @knots.find(at) else panic("the point is on this weed")
}

// Returns the knots on the only way from one knot to another, including both.
pub fn Weed.route(self, from: Size, to: Size) -> List<Size> {
  var up = List<Size>(), down = List<Size>(), start = from, end = to
  while start != end {
    if start > end {
      up.push(start)
      start = @parents[start]
    } else {
      down.push(end)
      end = @parents[end]
    }
  }

  up.push(start)
  up + down.reversed()
}

// Returns the knots that are one step along a twig from this one.
pub fn Weed.neighbors(self, knot: Size) -> List<Size> {
  var found = List<Size>()
  if knot > 0 { found.push(@parents[knot]) }
  for child in knot + 1..@knots.size {
    if @parents[child] == knot { found.push(child) }
  }

  found
}

// Returns the knots where a twig ends.
pub fn Weed.tips(self) -> List<Size> {
  var found = List<Size>()
  for knot in 0..@knots.size {
    if @neighbors(knot).size == 1 { found.push(knot) }
  }

  found
}

// Returns the knots on the way to a tip that come after the last fork, or else after the root.
pub fn Weed.last_twig(self, tip: Size) -> List<Size> {
  way = @route(0, tip)
  fork = way.find_last_where(knot => @neighbors(knot).size > 2) else 0
  copy way[fork + 1..]
}

// Returns the weed with a twig taken off, which renumbers the later knots. No other twig may branch
// from that one.
pub fn Weed.without(self, twig: [Size]) -> Weed {
  var rest = copy self
  rest.cut_back(1)
  for knot in 1..@knots.size {
    if twig.has(knot) { continue }
    from = @knots[@parents[knot]]
    _ = rest.extend(rest.knot_at(from), grid.heading_between(from, @knots[knot]))
  }

  rest
}

// Returns the way from the root to each other tip. Together they cover every step.
pub fn Weed.strokes(self) -> List<List<Point>> {
  @tips().filter(tip => tip != 0).map(tip => @route(0, tip).map(knot => @knots[knot]))
}

// Returns the eight ways up that a weed can land, turned and flipped about the origin.
pub fn Weed.tumbles(self) -> List<Weed> {
  claim every tumble in result { has_same_shape(tumble, self) }

  var found = List<Weed>(), turned = copy self
  for _ in 0..4 {
    found.push(turned)
    found.push(turned.mapped(at => Point { x: -at.x, y: at.y }))
    turned = turned.mapped(at => Point { x: -at.y, y: at.x })
  }

  found
}

pub fn Weed.moved(self, offset: Point) -> Weed {
  claim has_same_shape(result, self)

  @mapped(at => at.plus(offset))
}

// It's inline so that each caller proves that its own move keeps the steps.
inline fn Weed.mapped(self, move: fn(Point) -> Point) -> Weed {
  Weed { ..copy self, center: move(@center), knots: @knots.map(at => move(at)) }
}

// Whether this is the doubled middle of the step from a knot to its parent.
pub spec fn is_middle(weed: Weed, knot: Size, middle: Point) -> Bool {
  middle.x == weed.knots[knot].x + stem(weed, knot).x
    and middle.y == weed.knots[knot].y + stem(weed, knot).y
}

// Returns the doubled middle of each step.
pub fn Weed.middles(self) -> List<Point> {
  claim result.size == @knots.size - 1
  claim every knot in 1..@knots.size { is_middle(self, knot, result[knot - 1]) }

  var found = List<Point>()
  for knot in 1..@knots.size {
    found.push(grid.doubled_middle(@knots[knot], @knots[@parents[knot]]))
  }

  found
}

pub spec fn has_every_middle(weed: Weed, middles: Set<Point>) -> Bool {
  every knot in 1..weed.knots.size {
    any middle in middles { is_middle(weed, knot, middle) }
  }
}

// Two weeds only meet at knots if a set has all the middles of one, and none of the other's.
pub proof fn middles_keep_apart(one: Weed, other: Weed, middles: Set<Point>) {
  require has_every_middle(other, middles)
  require every knot in 1..one.knots.size, middle in middles { not is_middle(one, knot, middle) }
  claim only_meet_at_knots(one, other)

  prove every ours in 1..one.knots.size, theirs in 1..other.knots.size {
    grid.only_meet_at_ends(
      stem(one, ours),
      one.knots[ours],
      stem(other, theirs),
      other.knots[theirs],
    )
  } by {
    grid.middles_tell_all(
      stem(one, ours),
      one.knots[ours],
      stem(other, theirs),
      other.knots[theirs],
    )
  }
}
