// Plans the beetle's scenic journey from the doormat to a twig that's open to the sky.

import ./grid { Heading, Point }
import ./heap { Heap }
import ./house
import ./interchanges { Interchange }
import ./journey { Journey, Leg }
import ./weed { Weed }

const changes_wanted = 3

const outlooks: List<Heading> = [:north, :north_east, :east, :north_west, :west]

type Planner {
  weeds: [Weed],
  ranks: [Size],
  places: [Interchange],
  doormat: Point,
  knots: Set<Point>,
  extent: Int,  // No knot is farther than this from the door, across or up.
}

// `places` has to be the heap's interchanges. Also returns the way that the beetle looks,
// from the last stop, to see nothing but sky.
pub fn plan(pile: Heap, places: [Interchange], doormat: Point) -> (Journey, Heading) {
  claim journey.can_be_traced(result.0.legs, doormat, pile.weeds, places)

  weeds = pile.weeds
  knots = weeds.flat_map(weed => weed.knots)
  extent = knots.map(at => max(at.x.abs(), at.y)).max() else panic("a heap has knots")
  planner = Planner { weeds, ranks: pile.ranks, places, doormat, knots: Set.of(knots), extent }
  found = planner.with_changes(changes_wanted) else planner.over_the_top()
  if not found.is_traceable(doormat, weeds, places) { panic("the journey can't be traced") }
  (found, planner.outlook(found.end()) else panic("the journey ends in the open"))
}

// Tries every chain of different lines that has this many changes, or as many as any has.
fn Planner.with_changes(self, changes: Int) -> Journey? {
  var chains: List<List<Size>> = [[0]], has_shortcut = Set<Size>()
  for _ in 0..changes {
    longer = chains.flat_map(chain => @extensions(chain))
    if longer.is_empty() { break }
    has_shortcut.extend(chains.map(chain => chain[chain.size - 1]))
    chains = longer
  }

  // Best of all is a last line that really takes every change to reach.
  chains.flat_map(chain => @journeys(chain)).max_by(found => {
    (not has_shortcut.has(found.last_leg().line), @appeal(found))
  })
}

// If the heap has buried every line that's three changes away, the beetle climbs to a later one.
fn Planner.over_the_top(self) -> Journey {
  for last in reverse 0..@weeds.size {
    var chain: List<Size> = [last]
    while chain[0] != 0 {
      nearer = @touching(chain[0]).min_by(line => @ranks[line]) else panic("a heap is in one piece")
      chain.insert(0, nearer)
    }

    if @journeys(chain).max_by(found => @appeal(found)) is some(found) { return found }
  }

  panic("the top of a heap is open to the sky")
}

fn Planner.extensions(self, chain: [Size]) -> List<List<Size>> {
  @touching(chain[chain.size - 1]).filter(line => not chain.has(line)).map(line => chain + [line])
}

fn Planner.touching(self, line: Size) -> List<Size> {
  var found = List<Size>()
  for place in @places {
    if place.lower == line { found.push_unique(place.upper) }
    if place.upper == line { found.push_unique(place.lower) }
  }

  found
}

// Returns a journey along these lines to each knot of the last one that's in the open. The beetle
// always changes at the first chance.
fn Planner.journeys(self, chain: [Size]) -> List<Journey> {
  var legs = List<Leg>(), at = @doormat
  for index in 1..chain.size {
    chances = @places.filter(place => place.joins(chain[index - 1], chain[index]))
    leg = chances
        .map(place => @ride(chain[index - 1], at, place.at))
        .min_by(ride => ride.points.size)
      else panic("each line in a chain touches the next")
    at = leg.end()
    legs.push(leg)
  }

  last = chain[chain.size - 1]
  var found = List<Journey>()
  for exit in @weeds[last].knots {
    if @outlook(exit) is none { continue }
    if exit == at or @places.any(place => place.at == exit) { continue }
    found.push(Journey { legs: legs + [@ride(last, at, exit)] })
  }

  found
}

fn Planner.ride(self, line: Size, from: Point, to: Point) -> Leg {
  weed = @weeds[line]
  Leg {
    line,
    points: weed.route(weed.knot_at(from), weed.knot_at(to)).map(knot => weed.knots[knot]),
  }
}

fn Planner.outlook(self, from: Point) -> Heading? {
  outlooks.first_where(heading => @is_open(from, heading))
}

// Whether a lane three points wide runs from here to the sky, past every twig and the house.
fn Planner.is_open(self, from: Point, heading: Heading) -> Bool {
  var at = from
  while max(at.x.abs(), at.y) <= @extent + house.width {
    lane = [-1, 0, 1].map(turn => at.step(heading.turned(turn)))
    if lane.any(point => @knots.has(point) or house.is_solid(point)) { return false }
    at = at.step(heading)
  }

  true
}

// A good journey never crosses its own path, ends at the tip of a twig, has no leg too short to
// see, and finishes high up and far from the door, in that order.
fn Planner.appeal(self, found: Journey) -> (Bool, Bool, Int, Int) {
  points = found.legs.flat_map(leg => leg.points[1..])
  weed = @weeds[found.last_leg().line]
  exit = found.end()
  (
    Set.of(points).size == points.size,
    weed.neighbors(weed.knot_at(exit)).size == 1,
    -found.legs.count(leg => leg.points.size < 6),
    exit.x + 2 * exit.y,
  )
}
