import ./grid { Point }
import ./weed { Weed }

// A point that two lines share. `lower` blew in before `upper`.
pub data Interchange { at: Point, lower: Size, upper: Size }

pub fn Interchange.joins(self, one: Size, other: Size) -> Bool {
  @lower == min(one, other) and @upper == max(one, other)
}

pub spec fn is_meeting(weeds: [Weed], place: Interchange) -> Bool {
  place.lower < place.upper < weeds.size
    and weeds[place.lower].knots.has(place.at)
    and weeds[place.upper].knots.has(place.at)
}

pub fn find(weeds: [Weed]) -> List<Interchange> {
  // There's an interchange wherever two weeds touch, and nowhere else.
  claim every place: Interchange { result.has(place) == is_meeting(weeds, place) }

  var found = List<Interchange>()
  for upper in 0..weeds.size { found.append(with_earlier(weeds, upper)) }

  found
}

fn with_earlier(weeds: [Weed], upper: Size) -> List<Interchange> {
  require upper < weeds.size
  claim every place: Interchange {
    result.has(place) == (is_meeting(weeds, place) and place.upper == upper)
  }

  knots = Set.of(weeds[upper].knots)
  var found = List<Interchange>()
  for lower in 0..upper {
    invariant every place: Interchange {
      found.has(place)
        == (is_meeting(weeds, place) and place.upper == upper and place.lower < lower)
    }

    shared = weeds[lower].knots.filter(at => knots.has(at))
    found.append(shared.map(at => Interchange { at, lower, upper }))
  }

  found
}

// Returns the lines that can be reached from line 0. The next is always the earliest that touches
// one before it, so they're in their own order if each touches an earlier one.
pub fn reachable(places: [Interchange]) -> List<Size> {
  var touching = Map<Size, List<Size>>()
  for place in places {
    touching.get_or_insert(place.lower, []).push(place.upper)
    touching.get_or_insert(place.upper, []).push(place.lower)
  }

  var found = Set<Size>(), queue = Heap<Size>()
  queue.push(0, (one, other) => one < other)
  while queue.pop((one, other) => one < other) is some(line) {
    if found.has(line) { continue }
    found.add(line)
    neighbors = touching.get(line) else continue
    for next in neighbors { queue.push(next, (one, other) => one < other) }
  }

  found.keys()
}
