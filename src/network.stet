// The heap, seen as a transit network. Line n is errand n, and runs along weed n.

import ./errands { Errand }
import ./grid { Point }
import ./growth { Rules }
import ./heap { Heap }
import ./interchanges { Interchange }
import ./settling

pub data Network {
  errands: List<Errand>,
  rules: Rules,
  heap: Heap,
  interchanges: List<Interchange>,
  doormat: Point,
}

pub fn build(errands: [Errand], rules: Rules) -> Network {
  require not errands.is_empty()
  claim result.heap.weeds.size == errands.size

  weeds = errands.map(errand => growth.grow(errand.words, rules))
  pile = settling.pile_up(weeds, rules.wind)
  doormat = pile.weeds[0].knots.filter(at => at.y == 0).min_by(at => at.x)
    else panic("the first weed is on the ground")
  Network { errands, rules, heap: pile, interchanges: interchanges.find(pile.weeds), doormat }
}
