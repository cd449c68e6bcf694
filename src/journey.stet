// The beetle's way from one station to another, and what makes it one that a finger could trace.

import ./grid { Point }
import ./interchanges { Interchange }
import ./weed { Weed }

// A ride on one line. `points` has every lattice point on the way, including both ends.
pub data Leg { line: Size, points: List<Point> } where points.size >= 2

pub fn Leg.start(self) -> Point { @points[0] }

pub fn Leg.end(self) -> Point { @points[@points.size - 1] }

// A beetle takes a minute to walk from one lattice point to the next.
pub fn Leg.minutes(self) -> Int { @points.size - 1 }

pub data Journey { legs: List<Leg> } where legs.size >= 1

pub fn Journey.last_leg(self) -> read Leg { @legs[@legs.size - 1] }

pub fn Journey.start(self) -> Point { @legs[0].start() }

pub fn Journey.end(self) -> Point { @last_leg().end() }

// Returns the points where the beetle changes lines, in order.
pub fn Journey.changes(self) -> List<Point> { @legs[1..].map(leg => leg.start()) }

// The journey starts at `from`, and each leg starts where the last one ended, at an
// interchange between their lines.
pub spec fn can_be_traced(legs: [Leg], from: Point, weeds: [Weed], places: [Interchange]) -> Bool {
  legs.size >= 1
    and legs[0].start() == from
    and every leg in legs { stays_on_line(leg, weeds) }
    and every index in 1..legs.size { is_change(legs[index - 1], legs[index], places) }
}

// The leg never jumps, and never leaves the twigs of the line that it names.
pub spec fn stays_on_line(leg: Leg, weeds: [Weed]) -> Bool {
  leg.line < weeds.size and every step in 1..leg.points.size {
    grid.is_step(leg.points[step - 1], leg.points[step])
      and weed.has_twig(weeds[leg.line], leg.points[step - 1], leg.points[step])
  }
}

spec fn is_change(before: Leg, after: Leg, places: [Interchange]) -> Bool {
  before.end() == after.start() and any place in places {
    place.at == after.start()
      and ((place.lower == before.line and place.upper == after.line)
        or (place.lower == after.line and place.upper == before.line))
  }
}

pub fn Journey.is_traceable(self, from: Point, weeds: [Weed], places: [Interchange]) -> Bool {
  claim if result { can_be_traced(@legs, from, weeds, places) }

  if @legs[0].start() != from { return false }
  for index, leg in @legs {
    if leg.line >= weeds.size { return false }
    for step in 1..leg.points.size {
      if not has_step(weeds[leg.line], leg.points[step - 1], leg.points[step]) { return false }
    }

    if index == 0 { continue }
    before = @legs[index - 1]
    can_change = places.any(place => place.at == leg.start() and place.joins(before.line, leg.line))
    if before.end() != leg.start() or not can_change { return false }
  }

  true
}

fn has_step(line: Weed, from: Point, to: Point) -> Bool {
  claim if result { grid.is_step(from, to) and weed.has_twig(line, from, to) }

  one = line.knots.find(from) else return false
  other = line.knots.find(to) else return false
  one != other and (line.parents[one] == other or line.parents[other] == one)
}
