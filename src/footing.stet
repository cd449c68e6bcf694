// Which weeds could stay where they are, as part of a heap.

import ./heap
import ./interchanges { Interchange }
import ./settling { Site, is_held_up }
import ./weed { Weed }

pub type Footing =
  | firm     // It rests where it is, and can be reached from the door.
  | cut_off  // It rests, but can't be reached.
  | adrift   // It has nothing under it, or another has landed across its twigs.

pub fn of_each(weeds: [Weed]) -> List<Footing> {
  var footings = List.filled(weeds.size, Footing.adrift)
  var site = Site([]), resting = List<Size>(), places = List<Interchange>()
  for upper, weed in weeds {
    touches = site.touches(weed)
    if not is_held_up(weed, touches) or not site.meets_cleanly(weed) { continue }
    for touch in touches {
      :weed(other) = touch.support else continue
      places.push(Interchange { at: touch.at, lower: resting[other], upper })
    }

    footings[upper] = :cut_off
    resting.push(upper)
    site.add(weed)
  }

  if heap.blocks_door(weeds[0]) {
    for index in interchanges.reachable(places) { footings[index] = :firm }
  }

  footings
}
