// The weeds that have come to rest, in the order that they blew in.

import ./grid { Point }
import ./house
import ./interchanges { Interchange }
import ./weed { Weed }

// A weed's rank says how soon it's reached from the door.
pub type Heap { pub readonly weeds: List<Weed> = [], pub readonly ranks: List<Size> = [] }
  // No weed floats.
  claim every index in 0..@weeds.size { rests(@weeds[index], @weeds[..index]) }
  // The heap is all in one piece, and it blocks the door.
  claim @ranks.size == @weeds.size and every rank in @ranks { rank < @weeds.size }
  claim every index in 1..@weeds.size { leads_to_door(@weeds, @ranks, index) }
  claim if @weeds.size > 0 { joins(@weeds[0], []) }
  // Two weeds only touch at lattice points, which is where interchanges are looked for.
  claim every index in 0..@weeds.size {
    every other in @weeds[..index] { weed.only_meet_at_knots(@weeds[index], other) }
  }
  // No twig goes into the ground or the house.
  claim every settled in @weeds { is_outside(settled) }

// Somewhere below its center, the weed touches the ground, the roof or an earlier weed.
spec fn rests(weed: Weed, earlier: [Weed]) -> Bool {
  any at in weed.knots {
    at.y < weed.center.y
      and (at.y == 0 or house.is_roof(at) or any other in earlier { other.knots.has(at) })
  }
}

// The first weed stands on the ground and leans on the door. Each other touches an earlier one.
pub spec fn joins(weed: Weed, earlier: [Weed]) -> Bool {
  if earlier.size == 0 {
    any at in weed.knots { at.y == 0 } and any at in weed.knots { house.is_door(at) }
  } else {
    any at in weed.knots {
      any other in earlier { other.knots.has(at) }
    }
  }
}

// The weed touches one of a lower rank. If all but the first do, each has a way down to the first.
spec fn leads_to_door(weeds: [Weed], ranks: [Size], index: Size) -> Bool {
  any other in 0..weeds.size {
    ranks[other] < ranks[index] and any at in weeds[index].knots { weeds[other].knots.has(at) }
  }
}

spec fn is_outside(settled: Weed) -> Bool {
  every at in settled.knots { not house.is_solid(at) } and every knot in 1..settled.knots.size {
    house.stays_outside(weed.stem(settled, knot), settled.knots[knot])
  }
}

proof fn knots_tell_all(settled: Weed) {
  require every at in settled.knots { not house.is_solid(at) }
  claim is_outside(settled)

  prove every knot in 1..settled.knots.size {
    house.stays_outside(weed.stem(settled, knot), settled.knots[knot])
  } by {
    house.ends_tell_all(weed.stem(settled, knot), settled.knots[knot])
  }
}

// Whether a heap of the earlier weeds would keep its rules with this one added.
pub spec fn fits(settled: Weed, earlier: [Weed]) -> Bool {
  rests(settled, earlier)
    and joins(settled, earlier)
    and every other in earlier { weed.only_meet_at_knots(settled, other) }
    and every at in settled.knots { not house.is_solid(at) }
}

pub fn Heap.new() -> Heap { Heap {} }

pub fn Heap.add(edit self, take settled: Weed) {
  proved require fits(settled, @weeds)
  claim @weeds == old @weeds + [old settled]

  proof knots_tell_all(settled)
  @ranks.push(@weeds.size)
  @weeds.push(settled)
}

// Returns none if these weeds, just where they are, would break one of a heap's rules.
pub fn checked(weeds: [Weed]) -> Heap? {
  claim if result is some(pile) { pile.weeds == weeds }

  first = try weeds.first()
  if not blocks_door(first) or not are_apart(weeds) { return none }
  places = interchanges.find(weeds)
  if not are_resting(weeds, places) or not are_outside(weeds) { return none }
  Heap { weeds: copy weeds, ranks: try ranks_from_door(weeds, places) }
}

pub fn blocks_door(first: Weed) -> Bool {
  claim if result { joins(first, []) }

  first.knots.any(at => house.is_door(at)) and first.knots.any(at => at.y == 0)
}

fn are_apart(weeds: [Weed]) -> Bool {
  claim if result {
    every index in 0..weeds.size {
      every other in weeds[..index] { weed.only_meet_at_knots(weeds[index], other) }
    }
  }

  var middles = Set<Point>()
  for index, settled in weeds {
    // So one look in the set compares this weed with all the earlier ones.
    invariant every other in weeds[..index] { weed.has_every_middle(other, middles) }

    if settled.middles().any(middle => middles.has(middle)) { return false }
    prove every other in weeds[..index] { weed.only_meet_at_knots(settled, other) } by {
      weed.middles_keep_apart(settled, other, middles)
    }

    middles.extend(settled.middles())
  }

  true
}

fn are_resting(weeds: [Weed], places: [Interchange]) -> Bool {
  proved require every place in places { interchanges.is_meeting(weeds, place) }
  claim if result {
    every index in 0..weeds.size { rests(weeds[index], weeds[..index]) }
  }

  for index, settled in weeds {
    is_on_floor =
      settled.knots.any(at => at.y < settled.center.y and (at.y == 0 or house.is_roof(at)))
    is_on_weed = places.any(place => place.upper == index and place.at.y < settled.center.y)
    if not is_on_floor and not is_on_weed { return false }
  }

  true
}

fn are_outside(weeds: [Weed]) -> Bool {
  claim if result {
    every settled in weeds { is_outside(settled) }
  }

  for settled in weeds {
    if settled.knots.any(at => house.is_solid(at)) { return false }
    proof knots_tell_all(settled)
  }

  true
}

fn ranks_from_door(weeds: [Weed], places: [Interchange]) -> List<Size>? {
  proved require every place in places { interchanges.is_meeting(weeds, place) }
  claim if result is some(ranks) {
    ranks.size == weeds.size
      and every rank in ranks { rank < weeds.size }
      and every index in 1..weeds.size { leads_to_door(weeds, ranks, index) }
  }

  order = interchanges.reachable(places)
  if order.size != weeds.size { return none }
  var ranks = List<Size>()
  for index in 0..weeds.size { ranks.push(try order.find(index)) }
  for index in 1..weeds.size {
    has_way_down = places.any(place => {
      (place.upper == index and ranks[place.lower] < ranks[index])
        or (place.lower == index and ranks[place.upper] < ranks[index])
    })

    if not has_way_down { return none }
  }

  ranks
}
