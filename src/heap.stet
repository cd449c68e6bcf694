// The weeds that have come to rest, in the order that they blew in.

import ./house
import ./weed { Weed }

pub type Heap { pub readonly weeds: List<Weed> = [] }
  // No weed floats.
  claim every index in 0..@weeds.size { rests(@weeds[index], @weeds[..index]) }
  // The heap is all in one piece, and it blocks the door.
  claim every index in 0..@weeds.size { joins(@weeds[index], @weeds[..index]) }
  // Two weeds only touch at lattice points, which is where interchanges are looked for.
  claim every index in 0..@weeds.size {
    every other in @weeds[..index] { weed.only_meet_at_knots(@weeds[index], other) }
  }
  // No twig goes into the ground or the house.
  claim every settled in @weeds {
    every at in settled.knots { not house.is_solid(at) } and every knot in 1..settled.knots.size {
      house.stays_outside(weed.stem(settled, knot), settled.knots[knot])
    }
  }

// Somewhere below its center, the weed touches the ground, the roof or an earlier weed.
spec fn rests(weed: Weed, earlier: [Weed]) -> Bool {
  any at in weed.knots {
    at.y < weed.center.y
      and (at.y == 0 or house.is_roof(at) or any other in earlier { other.knots.has(at) })
  }
}

// The first weed stands on the ground and leans on the door. Each other touches an earlier one.
pub spec fn joins(weed: Weed, earlier: [Weed]) -> Bool {
  if earlier.size == 0 {
    any at in weed.knots { at.y == 0 } and any at in weed.knots { house.is_door(at) }
  } else {
    any at in weed.knots {
      any other in earlier { other.knots.has(at) }
    }
  }
}

// Whether a heap of the earlier weeds would keep its rules with this one added.
pub spec fn fits(settled: Weed, earlier: [Weed]) -> Bool {
  rests(settled, earlier)
    and joins(settled, earlier)
    and every other in earlier { weed.only_meet_at_knots(settled, other) }
    and every at in settled.knots { not house.is_solid(at) }
}

pub fn Heap.new() -> Heap { Heap {} }

pub fn Heap.add(edit self, take settled: Weed) {
  proved require fits(settled, @weeds)
  claim @weeds == old @weeds + [old settled]

  prove every knot in 1..settled.knots.size {
    house.stays_outside(weed.stem(settled, knot), settled.knots[knot])
  } by {
    house.ends_tell_all(weed.stem(settled, knot), settled.knots[knot])
  }

  @weeds.push(settled)
}
