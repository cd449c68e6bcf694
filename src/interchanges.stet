import ./grid { Point }
import ./weed { Weed }

// A point that two lines share. `lower` blew in before `upper`.
pub data Interchange { at: Point, lower: Size, upper: Size }

pub fn Interchange.joins(self, one: Size, other: Size) -> Bool {
  @lower == min(one, other) and @upper == max(one, other)
}

spec fn is_meeting(weeds: [Weed], place: Interchange) -> Bool {
  place.lower < place.upper < weeds.size
    and weeds[place.lower].knots.has(place.at)
    and weeds[place.upper].knots.has(place.at)
}

pub fn find(weeds: [Weed]) -> List<Interchange> {
  // There's an interchange wherever two weeds touch, and nowhere else.
  claim every place: Interchange { result.has(place) == is_meeting(weeds, place) }

  var found = List<Interchange>()
  for upper in 0..weeds.size { found.append(with_earlier(weeds, upper)) }

  found
}

fn with_earlier(weeds: [Weed], upper: Size) -> List<Interchange> {
  require upper < weeds.size
  claim every place: Interchange {
    result.has(place) == (is_meeting(weeds, place) and place.upper == upper)
  }

  knots = Set.of(weeds[upper].knots)
  var found = List<Interchange>()
  for lower in 0..upper {
    invariant every place: Interchange {
      found.has(place)
        == (is_meeting(weeds, place) and place.upper == upper and place.lower < lower)
    }

    shared = weeds[lower].knots.filter(at => knots.has(at))
    found.append(shared.map(at => Interchange { at, lower, upper }))
  }

  found
}
