// Puts moved weeds back where they were, if they'd still make a heap with the others. That can
// happen because a later move takes away the need for earlier ones.

import ./contact { Twigs }
import ./footing
import ./growth
import ./heap
import ./settling { Site, is_held_up }
import ./weed { Weed, has_same_shape }

// `weeds` has to be a heap, and `homes` has each of them where it was. Afterward, no weed or group
// of weeds that's still away from home could go back.
//
// The search for a group would find a single weed too. But one weed's return can rule out
// another's, and a weed that can go back alone takes priority, where the search would favor the
// earliest. So some maps would change without the first pass.
pub fn put_back(edit weeds: List<Weed>, homes: [Weed]) {
  proved require weeds.size == homes.size
  proved require every index, weed in homes { has_same_shape(weeds[index], weed) }
  claim weeds.size == homes.size
  claim every index, weed in homes { has_same_shape(weeds[index], weed) }

  while single_to_return(weeds, homes) is some(index) { weeds[index] = homes[index] }
  for index in group_to_return(weeds, homes) { weeds[index] = homes[index] }
}

// Returns the position of the earliest weed that can go back alone.
fn single_to_return(weeds: [Weed], homes: [Weed]) -> Size? {
  var earlier = Site([])
  for index, home in homes {
    // Finding every footing is slow, and most weeds that moved have nothing under their old place.
    if weeds[index] != home
        and is_held_up(home, earlier.touches(home))
        and earlier.meets_cleanly(home) {
      var trial = copy weeds
      trial[index] = home
      if footing.of_each(trial).all(found => found == :firm) { return index }
    }

    earlier.add(weeds[index])
  }

  none
}

// Somewhere that a weed might lie. `neighbors` and `props` have the numbers of other candidates.
type Candidate {
  owner: Size,
  weed: Weed,
  is_on_floor: Bool,
  neighbors: List<Size> = [],  // A weed there would have an interchange with this one.
  props: List<Size> = [],      // An earlier weed there would hold this one up.
}

type Candidates { all: List<Candidate> = [] }

// For each weed, the numbers of the candidates that are still open. It starts with one for its
// home, and a second if it has moved.
type Choices = List<List<Size>>

// Returns the positions of a group that can go back, which may be empty.
//
// The search rules out the candidates that can't be part of a heap. Then it puts the earliest
// undecided weed at home, and only tries its new place if that leads to no heap at all. So a weed
// that's left in its new place couldn't go back, whichever later weeds went with it.
fn group_to_return(weeds: [Weed], homes: [Weed]) -> List<Size> {
  require weeds.size == homes.size

  var candidates = Candidates {}, choices = Choices()
  for owner, weed in weeds {
    var numbers: List<Size> = [candidates.add(owner, homes[owner])]
    if weed != homes[owner] { numbers.push(candidates.add(owner, weed)) }
    choices.push(numbers)
  }

  choices[0].retain(number => heap.blocks_door(candidates.all[number].weed))
  chosen = candidates.first_heap(choices) else panic("the weeds make a heap as they are")
  chosen.filter(choice => choice.weed != weeds[choice.owner]).map(choice => choice.owner)
}

// Returns the new candidate's number. Earlier weeds' candidates have to be added first.
fn Candidates.add(edit self, owner: Size, weed: Weed) -> Size {
  twigs = Twigs(weed)
  number = @all.size
  var added = Candidate { owner, weed, is_on_floor: contact.is_on_floor(weed) }
  for earlier in 0..number {
    edit other = @all[earlier]
    if other.owner == owner or not growth.are_within_reach(weed.center, other.weed.center) {
      continue
    }

    meetings = twigs.meetings(other.weed) else continue
    if meetings.is_empty() { continue }
    other.neighbors.push(number)
    added.neighbors.push(earlier)
    if meetings.any(at => at.y < weed.center.y) { added.props.push(earlier) }
  }

  @all.push(added)
  number
}

// Returns a candidate for each weed, or none if no choice makes a heap.
fn Candidates.first_heap(self, take choices: Choices) -> List<Candidate>? {
  open = try @narrowed(choices)
  undecided =
    open.find_where(numbers => numbers.size > 1) else return open.map(numbers => @all[numbers[0]])
  for number in open[undecided] {
    var guess = copy open
    guess[undecided] = [number]
    if @first_heap(guess) is some(found) { return found }
  }

  none
}

// Drops the candidates that would break a heap's rules, whatever the undecided weeds do. Returns
// none if that leaves a weed with nowhere to lie. If it leaves each with one, those make a heap.
fn Candidates.narrowed(self, take choices: Choices) -> Choices? {
  var site = Site([]), placed = Set<Size>()
  loop {
    open = Set.of(choices.flat_map(numbers => copy numbers))
    reached = @reachable(choices[0], open)
    placed_before = placed.size
    for owner in 0..choices.size {
      kept = choices[owner].filter(number => {
        candidate = @all[number]
        reached.has(number)
          and (candidate.is_on_floor or candidate.props.any(prop => open.has(prop)))
          and (placed.has(owner) or site.meets_cleanly(candidate.weed))
      })

      if kept.is_empty() { return none }
      if kept.size == 1 and not placed.has(owner) {
        site.add(@all[kept[0]].weed)
        placed.add(owner)
      }

      choices[owner] = kept
    }

    // A weed has at most two candidates, so dropping one either places it or ends the search. If no
    // weed was placed, then nothing was dropped, and another round would be the same as this one.
    if placed.size == placed_before { return choices }
  }
}

// Returns the candidates that can be reached from these, by way of open ones.
fn Candidates.reachable(self, starts: [Size], open: Set<Size>) -> Set<Size> {
  var reached = Set.of(starts), waiting = copy starts
  while waiting.pop() is some(number) {
    for next in @all[number].neighbors {
      if open.has(next) and not reached.has(next) {
        reached.add(next)
        waiting.push(next)
      }
    }
  }

  reached
}
