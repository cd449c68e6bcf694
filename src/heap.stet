// The weeds that have come to rest, in the order that they blew in.

import ./grid { Point }
import ./house
import ./weed { Weed }

// What bears a weed's weight.
pub type Support = ground | roof | weed(Size)

pub type Heap { pub readonly weeds: List<Weed> = [] }
  // No weed floats.
  claim every index in 0..@weeds.size { rests(@weeds[index], @weeds[..index]) }
  // No twig goes into the ground or the house.
  claim every weed in @weeds {
    every at in weed.knots { not house.is_solid(at) }
  }

// Somewhere below its center, the weed touches the ground, the roof or an earlier weed.
spec fn rests(weed: Weed, earlier: [Weed]) -> Bool {
  any at in weed.knots {
    at.y < weed.center.y
      and (at.y == 0 or house.is_roof(at) or any other in earlier { other.knots.has(at) })
  }
}

pub fn Heap.new() -> Heap { Heap {} }

// The search for a resting place isn't proved, so what it found is checked here.
pub fn Heap.add(edit self, take weed: Weed, support: Support) {
  require weed.knots.any(at => at.y < weed.center.y and @is_part_of(support, at))
  require not weed.knots.any(at => house.is_solid(at))
  claim @weeds == old @weeds + [old weed]

  @weeds.push(weed)
}

fn Heap.is_part_of(self, support: Support, at: Point) -> Bool {
  match support {
    :ground => at.y == 0
    :roof => house.is_roof(at)
    :weed(index) => index < @weeds.size and @weeds[index].knots.has(at)
  }
}
