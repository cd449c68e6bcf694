// The heap, seen as a transit network. Line n runs along weed n.

import ./errands { Errand }
import ./grid { Heading, Point }
import ./growth { Dial, Rules }
import ./heap { Heap }
import ./interchanges { Interchange }
import ./journey { Journey }
import ./lines { Line }
import ./names
import ./planner
import ./resettling
import ./settling
import ./weed { Weed, has_same_shape }

pub data Network {
  lines: List<Line>,
  rules: Rules,
  heap: Heap,
  interchanges: List<Interchange>,
  doormat: Point,
  scenic: Journey,   // From Doormat to Open Air. The stations are laid out around it.
  outlook: Heading,  // From Open Air, there's nothing but sky this way.
}

pub fn Network.open_air(self) -> Point { @scenic.end() }

// `done` has the positions in the list of the errands that are finished.
pub fn build(errands: [Errand], rules: Rules, done: Set<Size> = Set()) -> Network {
  require done.all(number => number < errands.size) and done.size < errands.size

  // The lines are the whole list's, with their names, colors and notices, but for the finished.
  claim result.lines == lines.of(errands).filter(line => not done.has(line.number))

  // Each has one weed, in the shape of the weed that its errand grows.
  claim result.heap.weeds.size == result.lines.size
  claim every index, line in result.lines {
    has_same_shape(result.heap.weeds[index], growth.grow(errands[line.number].words, rules))
  }

  // With none finished, line n is errand n, and each weed but the first touches an earlier one.
  claim if done.is_empty() {
    result.lines.size == errands.size and every index, line in result.lines {
      line.number == index and heap.joins(result.heap.weeds[index], result.heap.weeds[..index])
    }
  }

  // No two lines' names read the same.
  claim every later in 0..result.lines.size {
    every earlier in 0..later {
      names.look(result.lines[earlier].name) != names.look(result.lines[later].name)
    }
  }

  claim result.doormat.y == 0 and result.heap.weeds[0].knots.has(result.doormat)
  claim result.interchanges == interchanges.find(result.heap.weeds)
  claim journey.can_be_traced(
    result.scenic.legs, result.doormat, result.heap.weeds, result.interchanges,
  )

  left = lines.unfinished(errands, done)
  weeds = errands.map(errand => growth.grow(errand.words, rules))
  pile = settled(weeds, left, rules.wind)
  doormat = pile.weeds[0].knots.filter(at => at.y == 0).min_by(at => at.x)
    else panic("the first weed is on the ground")
  places = interchanges.find(pile.weeds)
  (scenic, outlook) = planner.plan(pile, places, doormat)
  Network { lines: left, rules, heap: pile, interchanges: places, doormat, scenic, outlook }
}

// Piles up the whole list's weeds, and then keeps only those of the lines that are left.
fn settled(weeds: [Weed], left: [Line], wind: Dial) -> Heap {
  proved require every line in left { line.number < weeds.size }
  proved require if left.size == weeds.size {
    every index, line in left { line.number == index }
  }

  claim result.weeds.size == left.size
  claim every index, line in left { has_same_shape(result.weeds[index], weeds[line.number]) }
  claim if left.size == weeds.size {
    every index in 0..weeds.size { heap.joins(result.weeds[index], result.weeds[..index]) }
  }

  whole = settling.pile_up(weeds, wind)
  if left.size == weeds.size { return whole }
  pile = resettling.resettle(left.map(line => whole.weeds[line.number]), wind)
  prove every index, line in left { has_same_shape(pile.weeds[index], weeds[line.number]) } by {
    weed.shape_carries_over(pile.weeds[index], whole.weeds[line.number], weeds[line.number])
  }

  pile
}
