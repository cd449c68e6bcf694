// Blows weeds in from the right, one by one, and finds where each comes to rest.
//
// A weed falls like a ball that's a little smaller than itself, so its outer twigs tangle with its
// neighbors'. Of the places where it could land, it takes the one that gravity and the wind like
// best, among those where it's propped on both sides and its twigs meet the others cleanly.

import ./grid { Point }
import ./growth { Dial }
import ./heap { Heap, Support }
import ./house
import ./weed { Weed }

// Each of the first four weeds touches the one before, which gives the beetle its three changes.
pub const chain_length = 4

// How far above its lowest landing a weed's twigs may hold it. It's enough to take in the landings
// where two weeds only touch at their outermost points, which even the densest weeds can do
// cleanly.
const springiness = 9

// A heap, with what's needed to look up its twigs by position.
type Site {
  heap: Heap,
  wind: Dial,
  owners: Map<Point, Size> = Map(),
  middles: Set<Point> = Set(),
  meetings: Set<Point> = Set(),
}

data Landing { tumble: Size, center: Point }

data Touch { at: Point, support: Support }

// The weeds have to be centered on the origin.
pub fn pile_up(weeds: [Weed], wind: Dial) -> Heap {
  claim result.weeds.size == weeds.size

  var site = Site { heap: Heap(), wind }
  for index, weed in weeds {
    invariant site.heap.weeds.size == index

    (settled, support) = site.resting_place(weed)
    site.add(settled, support)
  }

  site.heap
}

fn Site.add(edit self, take weed: Weed, support: Support) {
  for at in weed.knots {
    if @owners.has(at) { @meetings.add(at) } else { @owners[at] = @heap.weeds.size }
  }

  @middles.extend(weed.middles())

  // allow(slow-guard): It checks one weed against the one thing that it rests on.
  @heap.add(weed, support)
}

fn Site.resting_place(self, weed: Weed) -> (Weed, Support) {
  tumbles = weed.tumbles()
  landings = @landings(tumbles)

  // If no place props the weed on both sides, it hangs on by its thorns.
  for must_balance in [true, false] {
    for landing in landings {
      moved = tumbles[landing.tumble].moved(landing.center)
      touches = @touches(moved)
      foothold = touches.first_where(touch => touch.at.y < moved.center.y) else continue
      if must_balance and not is_balanced(moved, touches) { continue }
      if @joins_heap(moved, touches) and @meets_cleanly(moved) { return (moved, foothold.support) }
    }
  }

  panic("every landing of this weed lays one twig along another")
}

// Returns the places that a weed could drop to from above, best first.
fn Site.landings(self, tumbles: [Weed]) -> List<Landing> {
  radius = tumbles[0].radius
  farthest = @heap.weeds.map(weed => weed.center.x).max() else 0
  var found = List<Landing>()
  for x in -house.width / 2..=farthest + 2 * growth.max_reach {
    on_heap = @height_on_heap(x, radius)
    for tumble, weed in tumbles {
      floor = height_on_floor(weed, x)
      for y in max(floor, on_heap)..=max(floor, on_heap + springiness) {
        found.push(Landing { tumble, center: Point { x, y } })
      }
    }
  }

  // A stronger wind counts distance from the door for more, and so builds a steeper heap.
  found.sort_by_int(landing => 10 * landing.center.y + (3 + @wind) * landing.center.x)
  found
}

// How high a weed's center is when it's dropped at x, and sinks as far as it can into the others.
fn Site.height_on_heap(self, x: Int, radius: Int) -> Int {
  var height = 0
  for other in @heap.weeds {
    apart = radius + other.radius - (2 + @wind / 3)
    across = (x - other.center.x).abs()
    if across < apart {
      height = max(height, other.center.y + (apart * apart - across * across).isqrt())
    }
  }

  height
}

// How high a weed's center is when it's dropped at x onto the ground or the roof.
fn height_on_floor(weed: Weed, x: Int) -> Int {
  var height = 0
  for at in weed.knots {
    // A twig slips down past the eaves, along the front wall.
    floor = if x + at.x == 0 { 0 } else { house.roof_height(x + at.x) else 0 }
    height = max(height, floor - at.y)
  }

  height
}

fn Site.touches(self, weed: Weed) -> List<Touch> {
  var found = List<Touch>()
  for at in weed.knots {
    if at.y == 0 { found.push(Touch { at, support: :ground }) }
    if house.is_roof(at) { found.push(Touch { at, support: :roof }) }
    if @owners.get(at) is some(owner) { found.push(Touch { at, support: :weed(owner) }) }
  }

  found
}

// Something on the left holds the weed against the wind, and something on the right holds it up.
fn is_balanced(weed: Weed, touches: [Touch]) -> Bool {
  is_blocked = weed.knots.any(at => house.is_front_wall(at))
    or touches.any(touch => touch.support is not :ground and touch.at.x < weed.center.x)
  is_held_up = touches.any(touch => {
    touch.support is :ground or (touch.at.x >= weed.center.x and touch.at.y < weed.center.y)
  })

  is_blocked and is_held_up
}

// The first weed sits on the doormat and leans on the door. Every other touches an earlier one.
fn Site.joins_heap(self, weed: Weed, touches: [Touch]) -> Bool {
  count = @heap.weeds.size
  if count == 0 {
    return weed.knots.any(at => house.is_door(at))
      and touches.any(touch => touch.support is :ground)
  }

  touches.any(touch => {
    touch.support is :weed(other) and (count >= chain_length or other == count - 1)
  })
}

// Twigs may only meet at lattice points, two weeds at a time, with room to draw each interchange.
fn Site.meets_cleanly(self, weed: Weed) -> Bool {
  if weed.middles().any(middle => @middles.has(middle)) { return false }
  meetings = weed.knots.filter(at => @owners.has(at))
  meetings.all(at => {
    is_crowded = grid.Heading.all.any(heading => {
      @meetings.has(at.step(heading)) or meetings.has(at.step(heading))
    })

    at.y > 0 and not @meetings.has(at) and not is_crowded
  })
}
