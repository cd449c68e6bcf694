// How a weed touches the floor, or one other weed. settling.stet asks the same of a whole heap.

import ./grid { Heading, Point }
import ./house
import ./weed { Weed }

// Whether the ground or the roof holds the weed up.
pub fn is_on_floor(weed: Weed) -> Bool {
  weed.knots.any(at => at.y < weed.center.y and (at.y == 0 or house.is_roof(at)))
}

// One weed's twigs, ready to be compared with those of many others.
pub type Twigs { knots: Set<Point>, middles: Set<Point> }

pub fn Twigs.new(weed: Weed) -> Twigs {
  Twigs { knots: Set.of(weed.knots), middles: Set.of(weed.middles()) }
}

// Returns the points where the two weeds would have interchanges, which is an empty list if they
// don't touch. Returns none if they clash, and so can't both be in a heap.
pub fn Twigs.meetings(self, other: Weed) -> List<Point>? {
  if other.middles().any(middle => @middles.has(middle)) { return none }
  shared = other.knots.filter(at => @knots.has(at))
  if have_room_for_rings(shared) { shared } else { none }
}

// An interchange's ring can't be drawn on the ground, or one step from another.
pub fn have_room_for_rings(meetings: [Point]) -> Bool {
  meetings.all(at => at.y > 0 and not Heading.all.any(heading => meetings.has(at.step(heading))))
}

// A weed as a soft ball, which sinks into its neighbors a little.
pub data Ball { center: Point, radius: Int }

pub const deepest_tangle = 5  // How far one weed's rim may be pressed into another's.

pub fn Ball.new(weed: Weed) -> Ball { Ball { center: weed.center, radius: weed.radius } }

// How far this ball is pressed into the others.
pub fn Ball.tangle_depth(self, others: [Ball]) -> Int {
  var depth = 0
  for other in others {
    reach = @radius + other.radius
    squared_distance = @center.squared_distance(other.center)
    if squared_distance < reach * reach { depth = max(depth, reach - squared_distance.isqrt()) }
  }

  depth
}

pub fn Ball.fits_among(self, others: [Ball]) -> Bool { @tangle_depth(others) <= deepest_tangle }
