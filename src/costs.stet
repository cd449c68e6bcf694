// What makes one journey better than another.

import ./grid { Point }
import ./journey { Journey, Leg }

// `named` has the point of each station that has a name.
pub data Request { from: Point, to: Point, avoided: Set<Size>, in_hurry: Bool, named: Set<Point> }

// What the rest of a journey takes. Its legs are in minutes.
pub data Cost {
  changes: Int,
  minutes: Int,
  unnamed_changes: Int,
  this_leg: Int,
  later_legs: List<Int>,
}

pub const arrived = Cost { changes: 0, minutes: 0, unnamed_changes: 0, this_leg: 0, later_legs: [] }

pub fn Cost.new(way: Journey, named: Set<Point>) -> Cost {
  claim exact(result) == tally(way.legs, named)

  Cost {
    changes: way.legs.size - 1,
    minutes: way.legs.sum(leg => leg.minutes()),
    unnamed_changes: way.legs[1..].count(leg => not named.has(leg.start())),
    this_leg: way.legs[0].minutes(),
    later_legs: way.legs[1..].map(leg => leg.minutes()),
  }
}

// The cost from one step earlier, on the same line.
pub fn Cost.before_step(self) -> Cost {
  Cost { ..self, minutes: @minutes + 1, this_leg: @this_leg + 1 }
}

// The cost from just before changing to this line.
pub fn Cost.before_change(self, is_named: Bool) -> Cost {
  Cost {
    changes: @changes + 1,
    minutes: @minutes,
    unnamed_changes: @unnamed_changes + if is_named { 0 } else { 1 },
    this_leg: 0,
    later_legs: [@this_leg] + @later_legs,
  }
}

pub fn Cost.beats(self, other: Cost, in_hurry: Bool) -> Bool {
  claim result == is_better(exact(self), exact(other), in_hurry)

  if in_hurry and @minutes != other.minutes { return @minutes < other.minutes }
  if @changes != other.changes { return @changes < other.changes }
  if @minutes != other.minutes { return @minutes < other.minutes }
  if @unnamed_changes != other.unnamed_changes { return @unnamed_changes < other.unnamed_changes }
  if @this_leg != other.this_leg { return @this_leg < other.this_leg }
  has_shorter_leg_first(@later_legs, other.later_legs)
}

fn has_shorter_leg_first(one: [Int], other: [Int]) -> Bool {
  claim result == comes_first(one, other)

  for leg in 0..min(one.size, other.size) {
    if one[leg] != other[leg] { return one[leg] < other[leg] }
  }

  one.size < other.size
}

// A cost as the claims see it, with no limit on its numbers.
pub spec data Tally {
  changes: Int,
  minutes: Int,
  unnamed_changes: Int,
  this_leg: Int,
  later_legs: List<Int>,
}

pub spec fn exact(cost: Cost) -> Tally {
  Tally {
    changes: cost.changes,
    minutes: cost.minutes,
    unnamed_changes: cost.unnamed_changes,
    this_leg: cost.this_leg,
    later_legs: cost.later_legs,
  }
}

pub spec fn tally(legs: [Leg], named: Set<Point>) -> Tally {
  require legs.size >= 1

  Tally {
    changes: legs.size - 1,
    minutes: legs.sum(leg => leg.points.size - 1),
    unnamed_changes: legs[1..].count(leg => not named.has(leg.points[0])),
    this_leg: legs[0].points.size - 1,
    later_legs: legs[1..].map(leg => leg.points.size - 1),
  }
}

pub spec fn is_better(one: Tally, other: Tally, in_hurry: Bool) -> Bool {
  wins_tie = one.unnamed_changes < other.unnamed_changes
    or (one.unnamed_changes == other.unnamed_changes
      and (one.this_leg < other.this_leg
        or (one.this_leg == other.this_leg and comes_first(one.later_legs, other.later_legs))))
  if one.changes == other.changes and one.minutes == other.minutes {
    wins_tie
  } else if in_hurry {
    one.minutes < other.minutes or (one.minutes == other.minutes and one.changes < other.changes)
  } else {
    one.changes < other.changes or (one.changes == other.changes and one.minutes < other.minutes)
  }
}

// As in a dictionary.
spec fn comes_first(one: [Int], other: [Int]) -> Bool {
  if one.size == 0 or other.size == 0 { return one.size < other.size }
  if one[0] != other[0] { one[0] < other[0] } else { comes_first(one[1..], other[1..]) }
}

pub proof fn no_better_is_transitive(a: Tally, b: Tally, c: Tally, in_hurry: Bool) {
  require not is_better(a, b, in_hurry), not is_better(b, c, in_hurry)
  claim not is_better(a, c, in_hurry)

  not_first_is_transitive(a.later_legs, b.later_legs, c.later_legs)
}

proof fn not_first_is_transitive(a: [Int], b: [Int], c: [Int]) {
  claim if comes_first(a, c) { comes_first(a, b) or comes_first(b, c) }

  if a.size > 0 and b.size > 0 and c.size > 0 { not_first_is_transitive(a[1..], b[1..], c[1..]) }
}
