// Finds the best journey between two points, by Dijkstra's search. It works back from the end,
// since a tie goes to the shortest first leg.

import ./audit { Seat }
import ./costs { Cost, Request }
import ./interchanges { Interchange }
import ./journey { Journey, Leg }
import ./weed { Weed }

// `next` is the first move of a way to the end that has this cost.
data Lead { seat: Seat, cost: Cost, next: Seat? }

// The best way on from each seat that has one.
data Survey { cost: Map<Seat, Cost> = Map(), next: Map<Seat, Seat> = Map() }

// Returns none if the avoided lines leave no way. `places` has to be the weeds' interchanges.
pub fn find(request: Request, weeds: [Weed], places: [Interchange]) -> Journey? {
  require request.from != request.to
  claim audit.is_best(result, request, weeds, places)

  survey = Survey(request, weeds, places)
  found = survey.best_start(request, weeds.size).map(start => survey.followed_from(start))
  if not audit.passes(found, survey.cost, request, weeds, places) {
    panic("the search missed the best journey")
  }

  found
}

fn Survey.new(request: Request, weeds: [Weed], places: [Interchange]) -> Survey {
  rings = places.group_by(place => place.at)
  var survey = Survey {}, queue = Heap<Lead>()
  for line, weed in weeds {
    if not weed.knots.has(request.to) { continue }
    end = Lead { seat: Seat { line, at: request.to }, cost: costs.arrived, next: none }
    queue.push(end, (one, other) => one.cost.beats(other.cost, request.in_hurry))
  }

  while queue.pop((one, other) => one.cost.beats(other.cost, request.in_hurry)) is some(lead) {
    if request.avoided.has(lead.seat.line) or survey.cost.has(lead.seat) { continue }
    survey.cost[lead.seat] = lead.cost
    if lead.next is some(next) { survey.next[lead.seat] = next }

    var earlier = lead.steps_before(weeds[lead.seat.line])
    if rings.get(lead.seat.at) is some(here) {
      earlier.append(lead.changes_before(here, request.named.has(lead.seat.at)))
    }

    for found in earlier {
      queue.push(found, (one, other) => one.cost.beats(other.cost, request.in_hurry))
    }
  }

  survey
}

fn Lead.steps_before(self, weed: Weed) -> List<Lead> {
  weed.neighbors(weed.knot_at(@seat.at)).map(knot => {
    Lead { seat: Seat { ..@seat, at: weed.knots[knot] }, cost: @cost.before_step(), next: @seat }
  })
}

fn Lead.changes_before(self, here: [Interchange], is_named: Bool) -> List<Lead> {
  here
    .flat_map(place => [place.lower, place.upper])
    .filter(line => line != @seat.line)
    .map(line => {
      Lead { seat: Seat { ..@seat, line }, cost: @cost.before_change(is_named), next: @seat }
    })
}

// From an interchange, the beetle may set off on either line.
fn Survey.best_start(self, request: Request, line_count: Size) -> Seat? {
  var found: Seat? = none
  for line in 0..line_count {
    seat = Seat { line, at: request.from }
    cost = @cost.get(seat) else continue
    if found is some(other) and not cost.beats(@cost[other], request.in_hurry) { continue }
    found = seat
  }

  found
}

fn Survey.followed_from(self, start: Seat) -> Journey {
  var seats: List<Seat> = [start]
  while @next.get(seats[seats.size - 1]) is some(next) { seats.push(next) }
  rides = seats.chunks_by(seat => seat.line)
  Journey { legs: rides.map(ride => Leg { line: ride[0].line, points: ride.map(seat => seat.at) }) }
}
