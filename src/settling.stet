// Blows weeds in from the right, one by one, and finds where each comes to rest.
//
// A weed falls like a soft ball, which sinks in a little, so its outer twigs tangle with its
// neighbors'. Of the places where it could land, it takes the one that gravity and the wind like
// best, among those where it's propped on both sides and its twigs meet the others cleanly.

import ./contact { Ball, deepest_tangle }
import ./grid { Heading, Point }
import ./growth { Dial }
import ./heap { Heap }
import ./house
import ./weed { Weed, has_same_shape }

// How far above its lowest landing a weed's twigs may hold it. It's enough to take in the landings
// where two weeds only touch at their outermost points, which even the densest weeds can do
// cleanly.
const springiness = 10

// The heap that a weed lands on, with what's needed to look up its twigs by position.
pub type Site {
  weeds: List<Weed> = [],
  balls: List<Ball> = [],
  owners: Map<Point, Size> = Map(),
  middles: Set<Point> = Set(),
  meetings: Set<Point> = Set(),
}
  claim every at, owner in @owners { owner < @weeds.size and @weeds[owner].knots.has(at) }
  claim every settled in @weeds { weed.has_every_middle(settled, @middles) }

pub data Landing { tumble: Size, center: Point, cost: Int }

// What bears a weed's weight.
pub type Support = ground | roof | weed(Size)

pub data Touch { at: Point, support: Support }

// The weeds have to be centered on the origin.
pub fn pile_up(weeds: [Weed], wind: Dial) -> Heap {
  // No weed is lost, bent, pruned or swapped for another.
  claim result.weeds.size == weeds.size
  claim every index, weed in weeds { has_same_shape(result.weeds[index], weed) }
  claim every index in 0..weeds.size { heap.joins(result.weeds[index], result.weeds[..index]) }

  var pile = Heap(), site = Site {}
  for weed in weeds {
    invariant site.weeds == pile.weeds

    settled = site.resting_place(weed, wind)
    site.add(settled)
    pile.add(settled)
  }

  pile
}

pub fn Site.new(weeds: [Weed]) -> Site {
  var site = Site {}
  for weed in weeds { site.add(weed) }
  site
}

pub fn Site.add(edit self, take weed: Weed) {
  claim @weeds == old @weeds + [old weed]

  for at in weed.knots {
    if @owners.has(at) { @meetings.add(at) } else { @owners[at] = @weeds.size }
  }

  @balls.push(Ball(weed))
  @middles.extend(weed.middles())
  @weeds.push(weed)
}

fn Site.resting_place(self, weed: Weed, wind: Dial) -> Weed {
  claim heap.fits(result, @weeds) and has_same_shape(result, weed)

  tumbles = weed.tumbles()
  landings = @landings(tumbles, wind)

  // If no place props the weed on both sides, it hangs on by its thorns.
  for must_balance in [true, false] {
    for landing in landings {
      moved = tumbles[landing.tumble].moved(landing.center)
      touches = @touches(moved)
      if not is_held_up(moved, touches) { continue }
      if must_balance and not @is_balanced(moved, touches) { continue }
      if @joins_heap(moved, touches) and @meets_cleanly(moved) { return moved }
    }
  }

  panic("every landing of this weed lays one twig along another")
}

// Returns the places that a weed could drop to from above, or roll to along the ground, best first.
pub fn Site.landings(self, tumbles: [Weed], wind: Dial) -> List<Landing> {
  claim every landing in result {
    landing.tumble < tumbles.size and clears_floor(tumbles[landing.tumble], landing.center)
  }

  radius = tumbles[0].radius
  farthest = @balls.map(ball => ball.center.x).max() else 0
  var found = List<Landing>()
  for x in 0..=farthest + 2 * growth.max_reach {
    nearby = @balls.filter(ball => (ball.center.x - x).abs() < ball.radius + radius)
    on_heap = height_on_heap(nearby, x, radius)
    for tumble, weed in tumbles {
      floor = height_on_floor(weed, x)
      for y in [floor]
          + List.filled_by(springiness, lift => on_heap + lift).filter(y => y > floor) {
        center = Point { x, y }
        depth = Ball { center, radius }.tangle_depth(nearby)
        if depth <= deepest_tangle {
          found.push(Landing { tumble, center, cost: cost(center, depth, wind) })
        }
      }
    }
  }

  found.sort_by_int(landing => landing.cost)
  found
}

// A stronger wind counts distance from the door for more, and so builds a steeper heap. It also
// drives the weeds deeper into each other.
fn cost(center: Point, depth: Int, wind: Dial) -> Int {
  10 * center.y + (2 + wind) * center.x + 30 * max(depth - 1 - wind / 3, 0)
}

// How high a weed's center is when it's dropped at x, and sinks as far as it can into the others.
fn height_on_heap(others: [Ball], x: Int, radius: Int) -> Int {
  var height = 0
  for other in others {
    apart = radius + other.radius - deepest_tangle
    across = (x - other.center.x).abs()
    if across < apart {
      height = max(height, other.center.y + (apart * apart - across * across).isqrt())
    }
  }

  height
}

spec fn clears_floor(weed: Weed, center: Point) -> Bool {
  every at in weed.knots { center.y + at.y >= house.solid_below(center.x + at.x) }
}

// How high a weed's center is when it's dropped at x onto the ground or the roof.
fn height_on_floor(weed: Weed, x: Int) -> Int {
  claim clears_floor(weed, Point { x, y: result })

  var height = 0
  for at in weed.knots {
    // A twig slips down past the eaves, along the front wall.
    floor = if x + at.x == 0 { 0 } else { house.roof_height(x + at.x) else 0 }
    height = max(height, floor - at.y)
  }

  height
}

spec fn is_real(touch: Touch, weed: Weed, earlier: [Weed]) -> Bool {
  weed.knots.has(touch.at) and match touch.support {
    :ground => touch.at.y == 0
    :roof => house.is_roof(touch.at)
    :weed(index) => index < earlier.size and earlier[index].knots.has(touch.at)
  }
}

pub fn Site.touches(self, weed: Weed) -> List<Touch> {
  claim every touch in result { is_real(touch, weed, @weeds) }

  var found = List<Touch>()
  for at in weed.knots {
    if at.y == 0 { found.push(Touch { at, support: :ground }) }
    if house.is_roof(at) { found.push(Touch { at, support: :roof }) }
    if @owners.get(at) is some(owner) { found.push(Touch { at, support: :weed(owner) }) }
  }

  found
}

pub fn is_held_up(weed: Weed, touches: [Touch]) -> Bool {
  touches.any(touch => touch.at.y < weed.center.y)
}

// A weed is steady on the ground, or in the hollow between a weed on its right and either a weed or
// the roof on its left. Anywhere else, it would roll off. A hollow won't do for the second weed,
// since the heap needs a base.
pub fn Site.is_balanced(self, weed: Weed, touches: [Touch]) -> Bool {
  var is_blocked = false, is_propped = false
  for touch in touches {
    match touch.support {
      :ground => return true
      :roof => is_blocked = true
      :weed(index) => {
        offset = @weeds[index].center.minus(weed.center)
        if offset.x < 0 { is_blocked = true }
        if offset.x > 0 and offset.y < 0 { is_propped = true }
      }
    }
  }

  is_blocked and is_propped and @weeds.size >= 2
}

// The first weed sits on the doormat and leans on the door, and each other touches an earlier one.
// The first four have to form a chain from the door, so that the beetle can make three changes.
fn Site.joins_heap(self, weed: Weed, touches: [Touch]) -> Bool {
  proved require every touch in touches { is_real(touch, weed, @weeds) }
  claim if result { heap.joins(weed, @weeds) }

  touched = touches.filter_map(touch => if touch.support is :weed(index) { index } else { none })
  match @weeds.size {
    0 => heap.blocks_door(weed)
    2 => touched.has(1)
    3 => touched.has(2) or (touched.has(1) and @weeds[2].knots.any(at => @owners[at] == 0))
    else => not touched.is_empty()
  }
}

// Twigs may only meet at lattice points, two weeds at a time, with room to draw each interchange.
pub fn Site.meets_cleanly(self, weed: Weed) -> Bool {
  if @crosses_a_twig(weed) { return false }
  meetings = weed.knots.filter(at => @owners.has(at))
  contact.have_room_for_rings(meetings) and not meetings.any(at => @is_near_a_ring(at))
}

fn Site.is_near_a_ring(self, at: Point) -> Bool {
  @meetings.has(at) or Heading.all.any(heading => @meetings.has(at.step(heading)))
}

// Whether a weed could be put among these, without pressing too far into any.
pub fn Site.has_room_for(self, weed: Weed) -> Bool {
  Ball(weed).fits_among(@balls) and @meets_cleanly(weed)
}

fn Site.crosses_a_twig(self, moved: Weed) -> Bool {
  claim result or every other in @weeds { weed.only_meet_at_knots(moved, other) }

  if moved.middles().any(middle => @middles.has(middle)) { return true }
  prove every other in @weeds { weed.only_meet_at_knots(moved, other) } by {
    weed.middles_keep_apart(moved, other, @middles)
  }

  false
}
