import random
import ./grid { Heading, Point }
import ./growth { Rules }
import ./samples { heap_of, twig }

// Ranks a journey by its changes and then its minutes, or the other way round in a hurry, then by
// its unnamed changes, and then by each leg. The least is the best. It owes nothing to `Cost`.
fn rank(legs: [Leg], request: Request) -> List<Int> {
  lengths: List<Int> = legs.map(leg => leg.points.size - 1)
  var order: List<Int> = [legs.size, lengths.sum()]
  if request.in_hurry { order.reverse() }
  order.push(legs[1..].count(leg => not request.named.has(leg.start())))
  order + lengths
}

// Tries every journey forward from the start, a whole leg at a time. It only drops one that an
// earlier one to the same point was as good as, since a tangled heap has too many to finish them
// all.
fn least_rank(request: Request, weeds: [Weed], places: [Interchange]) -> List<Int>? {
  var least = Map<Point, List<Int>>(), waiting = Deque<List<Leg>>()
  waiting.push_back([])
  while waiting.pop_front() is some(legs) {
    at = legs.last()?.end() else request.from
    for line, weed in weeds {
      if request.avoided.has(line) or not weed.knots.has(at) { continue }
      for stop in [request.to] + places.map(place => place.at) {
        if stop == at or not weed.knots.has(stop) { continue }
        points = weed.route(weed.knot_at(at), weed.knot_at(stop)).map(knot => weed.knots[knot])
        longer = legs + [Leg { line, points }]
        if least.get(stop) is some(known) and known <= rank(longer, request) { continue }
        least[stop] = rank(longer, request)
        waiting.push_back(longer)
      }
    }
  }

  least.get(request.to)
}

fn expect_best(request: Request, weeds: [Weed]) {
  places = interchanges.find(weeds)
  found = find(request, weeds, places)
  expect found.map(way => rank(way.legs, request)) == least_rank(request, weeds, places)
  if found is some(way) {
    expect way.is_traceable(request.from, weeds, places) and way.end() == request.to
    expect not way.legs.any(leg => request.avoided.has(leg.line))
  }
}

// Its ends are often interchanges, and about half of those have names.
fn expect_best_at_random(weeds: [Weed], seed: u64) {
  var rng = random.new(seed)
  rings = interchanges.find(weeds).map(place => place.at)
  for _ in 0..12 {
    ends = rings + weeds.map(weed => weed.knots[rng.below(weed.knots.size)]) + [weeds[0].knots[0]]
    request = Request {
      from: ends[rng.below(ends.size)],
      to: ends[rng.below(ends.size)],
      avoided: Set.of(List.filled_by(rng.below(3), _ => Size(rng.below(weeds.size)))),
      in_hurry: rng.chance(0.5),
      named: Set.of(rings.filter(_ => rng.chance(0.5))),
    }

    if request.from != request.to { expect_best(request, weeds) }
  }
}

type Few = Int where 1 <= it <= 5

test "on a heap, no journey is better, and none is missed" (count: Few, rules: Rules, seed: u64) {
  expect_best_at_random(heap_of(count, rules).weeds, seed)
}

test "on a grid of streets, where many journeys tie, none is better or missed" (seed: u64) {
  var rng = random.new(seed)
  weeds = List.filled_by(6, line => {
    along: Heading = if line < 3 { :east } else { :north }
    (x, y) = if line < 3 { (0, 2 * line + rng.below(2)) } else { (2 * line - 6 + rng.below(2), 0) }
    twig(x, y, List.filled(3 + rng.below(4), along))
  })

  expect_best_at_random(weeds, seed)
}

fn lines_taken(request: Request, weeds: [Weed]) -> List<Size>? {
  (try find(request, weeds, interchanges.find(weeds))).legs.map(leg => leg.line)
}

fn from_origin(x: Int, y: Int) -> Request {
  Request { from: grid.origin, to: Point { x, y }, avoided: Set(), in_hurry: false, named: Set() }
}

test "a tie goes to named interchanges, and then to the first leg that's shorter" {
  // A stalk leads to a ladder, whose rungs are lines 3 and 4.
  weeds = [
    twig(0, 0, [:north]),
    twig(0, 1, [:east, :east, :east, :east]),
    twig(1, 3, [:east, :east, :east]),
    twig(3, 1, [:north, :north]),
    twig(1, 1, [:north, :north]),
  ]
  request = from_origin(4, 3)
  expect lines_taken(request, weeds) == [0, 1, 4, 2]
  expect lines_taken(Request { ..request, named: Set.of([Point { x: 3, y: 3 }]) }, weeds)
    == [0, 1, 3, 2]
  expect lines_taken(Request { ..request, from: request.to, to: request.from }, weeds)
    == [2, 3, 1, 0]
}

test "in a hurry, the beetle leaves a line and joins it again" {
  weeds = [twig(0, 0, [:east, :north, :east, :east, :south, :east]), twig(1, 0, [:east, :east])]
  expect lines_taken(from_origin(4, 0), weeds) == [0]
  expect lines_taken(Request { ..from_origin(4, 0), in_hurry: true }, weeds) == [0, 1, 0]
}

test "the audit rejects a worse journey, a closed line and a false \"no journey\"" {
  weeds = [twig(0, 0, [:east, :north, :east, :east, :south, :east]), twig(1, 0, [:east, :east])]
  places = interchanges.find(weeds)
  hurry = Request { ..from_origin(4, 0), in_hurry: true }
  closed = Request { ..hurry, avoided: Set.of([Size(1)]) }
  known = Survey(each(hurry, closed), weeds, places).cost
  expect not audit.passes(find(closed, weeds, places), known, hurry, weeds, places)
  expect not audit.passes(find(hurry, weeds, places), known, closed, weeds, places)
  expect not audit.passes(none, each(known, Map()), hurry, weeds, places)
}
