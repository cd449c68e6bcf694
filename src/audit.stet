// Checks the search's answer, without trusting the search.
//
// The search gives a cost to each seat that the end can be reached from. If no single step or
// change improves on those costs, then no whole journey does, however long it is.

import ./costs { Cost, Request, Tally, exact, is_better, tally }
import ./grid { Point }
import ./interchanges { Interchange }
import ./journey { Journey, Leg }
import ./weed { Weed }

// Where the beetle is, and which line it's on.
pub data Seat { line: Size, at: Point }

// The answer is a journey that's allowed, and no other is better. It's only none if none is
// allowed.
pub spec fn is_best(
  answer: Journey?,
  request: Request,
  weeds: [Weed],
  places: [Interchange],
) -> Bool {
  if answer is some(found) {
    is_allowed(found.legs, request, weeds, places) and every rival: Journey {
      if is_allowed(rival.legs, request, weeds, places) {
        not is_better(
          tally(rival.legs, request.named),
          tally(found.legs, request.named),
          request.in_hurry,
        )
      }
    }
  } else {
    every rival: Journey { not is_allowed(rival.legs, request, weeds, places) }
  }
}

spec fn is_allowed(legs: [Leg], request: Request, weeds: [Weed], places: [Interchange]) -> Bool {
  journey.can_be_traced(legs, request.from, weeds, places)
    and legs[legs.size - 1].end() == request.to
    and every leg in legs { not request.avoided.has(leg.line) }
}

pub fn passes(
  answer: Journey?,
  known: Map<Seat, Cost>,
  request: Request,
  weeds: [Weed],
  places: [Interchange],
) -> Bool {
  claim if result { is_best(answer, request, weeds, places) }

  if not is_settled(known, request, weeds, places) { return false }
  prove every rival: Journey {
    if is_allowed(rival.legs, request, weeds, places) {
      covers(
        known,
        Seat { line: rival.legs[0].line, at: request.from },
        tally(rival.legs, request.named),
        request,
      )
    }
  } by {
    covers_the_rest(known, request, weeds, places, rival.legs, 0)
  }

  found = answer else return known.all((seat, _) => seat.at != request.from)
  spent = Cost(found, request.named)
  if not found.is_traceable(request.from, weeds, places)
      or found.end() != request.to
      or found.legs.any(leg => request.avoided.has(leg.line))
      or known.any(
        (seat, cost) => seat.at == request.from and cost.beats(spent, request.in_hurry)
      ) {
    return false
  }

  prove every rival: Journey {
    if is_allowed(rival.legs, request, weeds, places) {
      not is_better(tally(rival.legs, request.named), exact(spent), request.in_hurry)
    }
  } by {
    start = Seat { line: rival.legs[0].line, at: request.from }
    costs.no_better_is_transitive(
      tally(rival.legs, request.named),
      exact(known[start]),
      exact(spent),
      request.in_hurry,
    )
  }

  true
}

// The seat has a known cost, which is at least as good as this.
spec fn covers(known: Map<Seat, Cost>, seat: Seat, offer: Tally, request: Request) -> Bool {
  known.has(seat) and not is_better(offer, exact(known[seat]), request.in_hurry)
}

spec fn with_steps(rest: Tally, count: Int) -> Tally {
  Tally { ..rest, minutes: rest.minutes + count, this_leg: rest.this_leg + count }
}

spec fn with_change(rest: Tally, is_named: Bool) -> Tally {
  Tally {
    changes: rest.changes + 1,
    minutes: rest.minutes,
    unnamed_changes: rest.unnamed_changes + if is_named { 0 } else { 1 },
    this_leg: 0,
    later_legs: [rest.this_leg] + rest.later_legs,
  }
}

// A move is a change if it stays at one point, and otherwise a step.
spec fn with_move(rest: Tally, from: Seat, to: Seat, request: Request) -> Tally {
  if from.at == to.at { with_change(rest, request.named.has(to.at)) } else { with_steps(rest, 1) }
}

spec fn gains_nothing(known: Map<Seat, Cost>, from: Seat, to: Seat, request: Request) -> Bool {
  if known.has(to) {
    covers(known, from, with_move(exact(known[to]), from, to, request), request)
  }
}

spec fn is_level(known: Map<Seat, Cost>, one: Seat, other: Seat, request: Request) -> Bool {
  opaque

  gains_nothing(known, one, other, request) and gains_nothing(known, other, one, request)
}

spec fn line_settled(known: Map<Seat, Cost>, line: Size, twigs: Weed, request: Request) -> Bool {
  (not twigs.knots.has(request.to)
      or covers(known, Seat { line, at: request.to }, exact(costs.arrived), request))
    and every knot in 1..twigs.knots.size {
      is_level(
        known,
        Seat { line, at: twigs.knots[knot] },
        Seat { line, at: weed.stem(twigs, knot) },
        request,
      )
    }
}

spec fn ring_settled(known: Map<Seat, Cost>, place: Interchange, request: Request) -> Bool {
  request.avoided.has(place.lower)
    or request.avoided.has(place.upper)
    or is_level(
      known,
      Seat { line: place.lower, at: place.at },
      Seat { line: place.upper, at: place.at },
      request,
    )
}

spec fn settled(
  known: Map<Seat, Cost>,
  request: Request,
  weeds: [Weed],
  places: [Interchange],
) -> Bool {
  every line: Size {
    if line < weeds.size and not request.avoided.has(line) {
      line_settled(known, line, weeds[line], request)
    }
  } and every place in places { ring_settled(known, place, request) }
}

fn is_settled(
  known: Map<Seat, Cost>,
  request: Request,
  weeds: [Weed],
  places: [Interchange],
) -> Bool {
  claim if result { settled(known, request, weeds, places) }

  for line, twigs in weeds {
    if not request.avoided.has(line) and not is_line_settled(known, line, twigs, request) {
      return false
    }
  }

  for place in places {
    if request.avoided.has(place.lower) or request.avoided.has(place.upper) { continue }
    lower = Seat { line: place.lower, at: place.at }
    if has_shortcut(known, lower, Seat { line: place.upper, at: place.at }, request) {
      return false
    }
  }

  true
}

fn is_line_settled(known: Map<Seat, Cost>, line: Size, twigs: Weed, request: Request) -> Bool {
  claim if result { line_settled(known, line, twigs, request) }

  for knot in 1..twigs.knots.size {
    invariant every done in 1..knot {
      is_level(
        known,
        Seat { line, at: twigs.knots[done] },
        Seat { line, at: weed.stem(twigs, done) },
        request,
      )
    }

    stem = Seat { line, at: twigs.knots[twigs.parents[knot]] }
    if has_shortcut(known, Seat { line, at: twigs.knots[knot] }, stem, request) { return false }
  }

  not twigs.knots.has(request.to)
    or not improves(known, Seat { line, at: request.to }, costs.arrived, request)
}

fn has_shortcut(known: Map<Seat, Cost>, one: Seat, other: Seat, request: Request) -> Bool {
  claim result or is_level(known, one, other, request)

  gains(known, one, other, request) or gains(known, other, one, request)
}

fn gains(known: Map<Seat, Cost>, from: Seat, to: Seat, request: Request) -> Bool {
  claim result or gains_nothing(known, from, to, request)

  rest = known.get(to) else return false
  offer = if from.at == to.at {
    rest.before_change(request.named.has(to.at))
  } else {
    rest.before_step()
  }

  improves(known, from, offer, request)
}

fn improves(known: Map<Seat, Cost>, seat: Seat, offer: Cost, request: Request) -> Bool {
  claim result or covers(known, seat, exact(offer), request)

  offer.beats(known.get(seat) else return true, request.in_hurry)
}

// The proof works back from the end of any journey: by one move, along one leg, and then leg by
// leg.
proof fn covers_a_move(
  known: Map<Seat, Cost>,
  request: Request,
  from: Seat,
  to: Seat,
  rest: Tally,
) {
  require is_level(known, from, to, request) or is_level(known, to, from, request)
  require covers(known, to, rest, request)
  claim covers(known, from, with_move(rest, from, to, request), request)

  costs.no_better_is_transitive(
    with_move(rest, from, to, request),
    with_move(exact(known[to]), from, to, request),
    exact(known[from]),
    request.in_hurry,
  )
}

proof fn covers_a_leg(
  known: Map<Seat, Cost>,
  request: Request,
  weeds: [Weed],
  leg: Leg,
  gone: Int,
  rest: Tally,
) {
  require journey.stays_on_line(leg, weeds), 0 <= gone < leg.points.size
  require line_settled(known, leg.line, weeds[leg.line], request)
  require covers(known, Seat { line: leg.line, at: leg.end() }, rest, request)
  claim covers(
    known,
    Seat { line: leg.line, at: leg.points[gone] },
    with_steps(rest, leg.points.size - 1 - gone),
    request,
  )
  decreases leg.points.size - gone

  if gone < leg.points.size - 1 {
    covers_a_leg(known, request, weeds, leg, gone + 1, rest)
    from = Seat { line: leg.line, at: leg.points[gone] }
    to = Seat { line: leg.line, at: leg.points[gone + 1] }
    covers_a_move(known, request, from, to, with_steps(rest, leg.points.size - 2 - gone))
  }
}

proof fn covers_the_rest(
  known: Map<Seat, Cost>,
  request: Request,
  weeds: [Weed],
  places: [Interchange],
  legs: [Leg],
  index: Int,
) {
  require settled(known, request, weeds, places), is_allowed(legs, request, weeds, places)
  require 0 <= index < legs.size
  claim covers(
    known,
    Seat { line: legs[index].line, at: legs[index].start() },
    tally(legs[index..], request.named),
    request,
  )
  decreases legs.size - index

  leg = legs[index]
  prove journey.stays_on_line(leg, weeds)
  if index == legs.size - 1 {
    covers_a_leg(known, request, weeds, leg, 0, exact(costs.arrived))
  } else {
    covers_the_rest(known, request, weeds, places, legs, index + 1)
    from = Seat { line: leg.line, at: leg.end() }
    to = Seat { line: legs[index + 1].line, at: legs[index + 1].start() }
    rest = tally(legs[index + 1..], request.named)
    covers_a_move(known, request, from, to, rest)
    covers_a_leg(known, request, weeds, leg, 0, with_move(rest, from, to, request))
  }
}
