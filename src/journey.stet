// The beetle's way out, and what makes it one that a finger could trace.

import ./grid { Heading, Point }
import ./interchanges { Interchange }
import ./weed { Weed }

// A ride on one line. `points` has every lattice point on the way, including both ends.
pub data Leg { line: Size, points: List<Point> } where points.size >= 2

pub fn Leg.start(self) -> Point { @points[0] }

pub fn Leg.end(self) -> Point { @points[@points.size - 1] }

// `outlook` is the way that the beetle looks, from the last stop, to see nothing but sky.
pub data Journey { legs: List<Leg>, outlook: Heading } where legs.size >= 1

pub fn Journey.last_leg(self) -> read Leg { @legs[@legs.size - 1] }

pub fn Journey.open_air(self) -> Point { @last_leg().end() }

// Returns the points where the beetle changes lines, in order.
pub fn Journey.changes(self) -> List<Point> { @legs[1..].map(leg => leg.start()) }

// It starts at the doormat, stays on the twigs of the lines that it names, and only changes from
// one to the next at an interchange between them.
pub fn Journey.is_traceable(self, doormat: Point, weeds: [Weed], places: [Interchange]) -> Bool {
  if @legs[0].start() != doormat { return false }
  for index, leg in @legs {
    if leg.line >= weeds.size { return false }
    for step in 1..leg.points.size {
      if not has_step(weeds[leg.line], leg.points[step - 1], leg.points[step]) { return false }
    }

    if index == 0 { continue }
    before = @legs[index - 1]
    can_change = places.any(place => place.at == leg.start() and place.joins(before.line, leg.line))
    if before.end() != leg.start() or not can_change { return false }
  }

  true
}

fn has_step(weed: Weed, from: Point, to: Point) -> Bool {
  one = weed.knots.find(from) else return false
  other = weed.knots.find(to) else return false
  one != other and (weed.parents[one] == other or weed.parents[other] == one)
}
