// Makes a heap again from the weeds that are left when some have blown away.
//
// The weeds whose footing isn't firm are loose. The earliest loose weed lands again, where it makes
// the most of the others firm, and so on. Then those that needn't have moved are put back.

import ./contact { Ball, Twigs }
import ./footing { Footing }
import ./grid
import ./growth { Dial }
import ./heap { Heap }
import ./putting_back
import ./settling { Site, Touch, is_held_up }
import ./weed { Weed, has_same_shape }

// `left` has the weeds where they lay in the whole heap, in the order that they blew in.
pub fn resettle(left: [Weed], wind: Dial) -> Heap {
  require not left.is_empty()

  // No weed is lost, bent, pruned or swapped for another.
  claim result.weeds.size == left.size
  claim every index, weed in left { has_same_shape(result.weeds[index], weed) }

  var weeds = copy left, has_moved = Set<Size>()
  loop {
    footings = footing.of_each(weeds)
    loose = footings.find_where(found => found != :firm) else break
    weeds[loose] = Move(weeds, footings, loose).best_place(weeds[loose], has_moved.has(loose), wind)
    has_moved.add(loose)
  }

  putting_back.put_back(edit weeds, left)
  heap.checked(weeds) else panic("firm weeds make a heap")
}

fn meets_a_weed(touches: [Touch]) -> Bool { touches.any(touch => touch.support is :weed(_)) }

// What a loose weed lands among. The weeds before it are all firm.
type Move { is_first: Bool, earlier: Site, firm: Site, loose: List<Loose> }

data Loose { twigs: Twigs, ball: Ball, is_resting: Bool }

fn Move.new(weeds: [Weed], footings: [Footing], index: Size) -> Move {
  earlier = Site(weeds[..index])
  var firm = copy earlier, loose = List<Loose>()
  for later in index + 1..weeds.size {
    if footings[later] == :firm {
      firm.add(weeds[later])
    } else {
      loose.push(Loose {
        twigs: Twigs(weeds[later]),
        ball: Ball(weeds[later]),
        is_resting: footings[later] == :cut_off,
      })
    }
  }

  Move { is_first: index == 0, earlier, firm, loose }
}

// How good a place is, with what matters most first.
data Merit {
  spares_firm_weeds: Bool,
  is_natural: Bool,  // It doesn't climb to a perch.
  weeds_saved: Int,
  is_balanced: Bool,
  is_same_way_up: Bool,
  nearness: Int,
}

Merit is Ordered

fn Move.best_place(self, weed: Weed, has_moved: Bool, wind: Dial) -> Weed {
  claim has_same_shape(result, weed)

  tumbles = weed.moved(grid.origin.minus(weed.center)).tumbles()
  var best: (Merit, Weed)? = none
  for landing in @earlier.landings(tumbles, wind) {
    invariant if best is some(found) { has_same_shape(found.1, weed) }

    moved = tumbles[landing.tumble].moved(landing.center)
    spares_firm_weeds = @firm.has_room_for(moved)
    if not spares_firm_weeds and best is some(found) and found.0.spares_firm_weeds { continue }
    if not @can_land(moved, spares_firm_weeds and not has_moved) { continue }
    is_balanced = @firm.is_balanced(moved, @firm.touches(moved))
    merit = Merit {
      spares_firm_weeds,
      is_natural: is_balanced or moved.center.y <= weed.center.y,
      weeds_saved: @loose.sum(other => other.help_from(moved)),
      is_balanced,
      is_same_way_up: landing.tumble == 0,
      nearness: -moved.center.squared_distance(weed.center),
    }

    if best is some(found) and merit <= found.0 { continue }
    best = (merit, moved)
  }

  (best else panic("every landing of this weed lays one twig along another")).1
}

// A weed that touches an earlier one stays firm until an earlier one moves. So the moves come to an
// end, since a weed may only rely on a later one for its way to the door the first time it moves.
fn Move.can_land(self, moved: Weed, may_rely_on_later: Bool) -> Bool {
  touches = @earlier.touches(moved)
  if not is_held_up(moved, touches) or not @earlier.meets_cleanly(moved) { return false }
  if @is_first { return heap.blocks_door(moved) }
  meets_a_weed(touches) or (may_rely_on_later and meets_a_weed(@firm.touches(moved)))
}

// Returns 1 if the moved weed would make this one firm, and -1 if it would knock it off its rest.
fn Loose.help_from(self, moved: Weed) -> Int {
  if not growth.are_within_reach(@ball.center, moved.center) { return 0 }
  harm = if @is_resting { -1 } else { 0 }
  if not Ball(moved).fits_among([@ball]) { return harm }
  meetings = @twigs.meetings(moved) else return harm
  if meetings.any(at => @is_resting or at.y < @ball.center.y) { 1 } else { 0 }
}
