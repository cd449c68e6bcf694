// The heap, seen as a transit network. Line n runs along weed n.
//
// Wherever a number stands for a line, as in a leg, a stop or an interchange, it's that n. A line's
// errand has an `ErrandNumber`, which is larger if an earlier errand is done.

import ./errands { Errand, ErrandNumber }
import ./grid { Heading, Point }
import ./growth { Dial, Rules }
import ./heap { Heap }
import ./interchanges { Interchange }
import ./journey { Journey }
import ./lines { Line }
import ./names
import ./resettling
import ./scenic_journey
import ./settling
import ./weed { Weed, has_same_shape }

pub data Network {
  lines: List<Line>,
  rules: Rules,
  heap: Heap,
  interchanges: List<Interchange>,
  doormat: Point,
  scenic: Journey,   // From Doormat to Open Air. The stations are laid out around it.
  outlook: Heading,  // From Open Air, there's nothing but sky this way.
}

pub fn Network.open_air(self) -> Point { @scenic.end() }

// Returns the position on the map of an errand's line.
pub fn Network.position_of(self, errand: ErrandNumber) -> Size {
  @lines.find_where(line => line.errand == errand) else panic("the errand is still on the map")
}

pub fn build(errands: [Errand], rules: Rules, done: Set<ErrandNumber> = Set()) -> Network {
  require done.all(errand => Int(errand) < errands.size) and done.size < errands.size

  // The lines are the whole list's, with their names, colors and notices, but for the finished.
  claim result.lines == lines.of(errands).filter(line => not done.has(line.errand))

  // Each has one weed, in the shape of the weed that its errand grows.
  claim result.heap.weeds.size == result.lines.size
  claim every index, line in result.lines {
    has_same_shape(result.heap.weeds[index], growth.grow(errands[Int(line.errand)].words, rules))
  }

  // With none finished, line n is errand n, and each weed but the first touches an earlier one.
  claim if done.is_empty() {
    result.lines.size == errands.size and every index, line in result.lines {
      Int(line.errand) == index and heap.joins(result.heap.weeds[index], result.heap.weeds[..index])
    }
  }

  // No two lines' names read the same.
  claim every later in 0..result.lines.size {
    every earlier in 0..later {
      names.look(result.lines[earlier].name) != names.look(result.lines[later].name)
    }
  }

  claim result.doormat.y == 0 and result.heap.weeds[0].knots.has(result.doormat)
  claim result.interchanges == interchanges.find(result.heap.weeds)
  claim journey.can_be_traced(
    result.scenic.legs, result.doormat, result.heap.weeds, result.interchanges,
  )

  left = lines.unfinished(errands, done)
  weeds = errands.map(errand => growth.grow(errand.words, rules))
  pile = if done.is_empty() {
    settling.pile_up(weeds, rules.wind)
  } else {
    thinned_heap(weeds, left, rules.wind)
  }

  doormat = pile.weeds[0].knots.filter(at => at.y == 0).min_by(at => at.x)
    else panic("the first weed is on the ground")
  places = interchanges.find(pile.weeds)
  (scenic, outlook) = scenic_journey.plan(pile, places, doormat)
  Network { lines: left, rules, heap: pile, interchanges: places, doormat, scenic, outlook }
}

// Piles up the whole list's weeds, and then keeps only those of the lines that are left.
fn thinned_heap(weeds: [Weed], left: [Line], wind: Dial) -> Heap {
  proved require every line in left { Int(line.errand) < weeds.size }
  claim result.weeds.size == left.size
  claim every index, line in left { has_same_shape(result.weeds[index], weeds[Int(line.errand)]) }

  whole = settling.pile_up(weeds, wind)
  pile = resettling.resettle(left.map(line => whole.weeds[Int(line.errand)]), wind)
  prove every index, line in left {
    has_same_shape(pile.weeds[index], weeds[Int(line.errand)])
  } by {
    errand = Int(line.errand)
    weed.shape_carries_over(pile.weeds[index], whole.weeds[errand], weeds[errand])
  }

  pile
}
