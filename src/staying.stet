// Finds the moved weeds that could go back together, and still make a heap with the others.
//
// A weed that moved has two spots, its old one and its new. The search rules out the spots that
// can't be part of a heap. Then it puts the earliest undecided weed in its old spot, and only tries
// the new one if that leads to no heap at all. So a weed that's left in its new spot couldn't go
// back, whichever later weeds went with it.

import ./contact { Twigs }
import ./growth
import ./heap
import ./settling { Site }
import ./weed { Weed }

// Somewhere that a weed might lie. `neighbors` and `props` have the numbers of other spots.
type Spot {
  owner: Size,
  weed: Weed,
  is_on_floor: Bool,
  neighbors: List<Size> = [],  // A weed there would have an interchange with this one.
  props: List<Size> = [],      // An earlier weed there would hold this one up.
}

type Spots { all: List<Spot> = [] }

// For each weed, the numbers of the spots that it may take, with its old one first.
type Choices = List<List<Size>>

// `weeds` has to be a heap, and `homes` has each of them where it was. Returns the positions of a
// group that can go back, which may be empty. Once it has, no other group can.
pub fn group(weeds: [Weed], homes: [Weed]) -> List<Size> {
  require weeds.size == homes.size

  var spots = Spots {}, choices = Choices()
  for owner, weed in weeds {
    var numbers: List<Size> = [spots.add(owner, homes[owner])]
    if weed != homes[owner] { numbers.push(spots.add(owner, weed)) }
    choices.push(numbers)
  }

  choices[0].retain(number => heap.blocks_door(spots.all[number].weed))
  chosen = spots.first_heap(choices) else panic("the weeds make a heap as they are")
  chosen.filter(spot => spot.weed != weeds[spot.owner]).map(spot => spot.owner)
}

// Returns the new spot's number. Earlier weeds' spots have to be added first.
fn Spots.add(edit self, owner: Size, weed: Weed) -> Size {
  twigs = Twigs(weed)
  number = @all.size
  var spot = Spot { owner, weed, is_on_floor: contact.is_on_floor(weed) }
  for earlier in 0..number {
    edit other = @all[earlier]
    if other.owner == owner or not growth.are_within_reach(weed.center, other.weed.center) {
      continue
    }

    meetings = twigs.meetings(other.weed) else continue
    if meetings.is_empty() { continue }
    other.neighbors.push(number)
    spot.neighbors.push(earlier)
    if meetings.any(at => at.y < weed.center.y) { spot.props.push(earlier) }
  }

  @all.push(spot)
  number
}

// Returns a spot for each weed, or none if no choice makes a heap.
fn Spots.first_heap(self, take choices: Choices) -> List<Spot>? {
  open = try @narrowed(choices)
  undecided =
    open.find_where(numbers => numbers.size > 1) else return open.map(numbers => @all[numbers[0]])
  for number in open[undecided] {
    var guess = copy open
    guess[undecided] = [number]
    if @first_heap(guess) is some(found) { return found }
  }

  none
}

// Drops the spots that would break a heap's rules, whatever the undecided weeds do. Returns none if
// that leaves a weed with nowhere to lie. If it leaves each with one spot, those make a heap.
fn Spots.narrowed(self, take choices: Choices) -> Choices? {
  var site = Site([]), placed = Set<Size>()
  loop {
    open = Set.of(choices.flat_map(numbers => copy numbers))
    reached = @reachable(choices[0], open)
    var has_changed = false
    for owner in 0..choices.size {
      kept = choices[owner].filter(number => {
        spot = @all[number]
        reached.has(number)
          and (spot.is_on_floor or spot.props.any(prop => open.has(prop)))
          and (placed.has(owner) or site.meets_cleanly(spot.weed))
      })

      if kept.is_empty() { return none }
      if kept.size == 1 and not placed.has(owner) {
        site.add(@all[kept[0]].weed)
        placed.add(owner)
        has_changed = true
      }

      choices[owner] = kept
    }

    if not has_changed { return choices }
  }
}

// Returns the spots that can be reached from these, by way of open ones.
fn Spots.reachable(self, starts: [Size], open: Set<Size>) -> Set<Size> {
  var reached = Set.of(starts), waiting = copy starts
  while waiting.pop() is some(number) {
    for next in @all[number].neighbors {
      if open.has(next) and not reached.has(next) {
        reached.add(next)
        waiting.push(next)
      }
    }
  }

  reached
}
