// What makes one journey better than another.

import ./grid { Point }

// `named` has the point of each station that has a name.
pub data Request { from: Point, to: Point, avoided: Set<Size>, in_hurry: Bool, named: Set<Point> }

// What the rest of a journey takes. Its legs are in minutes.
pub data Cost {
  changes: Int,
  minutes: Int,
  unnamed_changes: Int,
  this_leg: Int,
  later_legs: List<Int>,
}

pub const arrived = Cost { changes: 0, minutes: 0, unnamed_changes: 0, this_leg: 0, later_legs: [] }

// The cost from one step earlier, on the same line.
pub fn Cost.before_step(self) -> Cost {
  Cost { ..self, minutes: @minutes + 1, this_leg: @this_leg + 1 }
}

// The cost from just before changing to this line.
pub fn Cost.before_change(self, is_named: Bool) -> Cost {
  Cost {
    changes: @changes + 1,
    minutes: @minutes,
    unnamed_changes: @unnamed_changes + if is_named { 0 } else { 1 },
    this_leg: 0,
    later_legs: [@this_leg] + @later_legs,
  }
}

pub fn Cost.beats(self, other: Cost, in_hurry: Bool) -> Bool {
  if in_hurry and @minutes != other.minutes { return @minutes < other.minutes }
  if @changes != other.changes { return @changes < other.changes }
  if @minutes != other.minutes { return @minutes < other.minutes }
  if @unnamed_changes != other.unnamed_changes { return @unnamed_changes < other.unnamed_changes }
  if @this_leg != other.this_leg { return @this_leg < other.this_leg }
  @later_legs < other.later_legs
}
