// The heap, seen as a transit network. Line n is errand n, and runs along weed n.

import ./errands { Errand }
import ./grid { Heading, Point }
import ./growth { Rules }
import ./heap { Heap }
import ./interchanges { Interchange }
import ./journey { Journey }
import ./lines { Line }
import ./names
import ./planner
import ./settling

pub data Network {
  lines: List<Line>,
  rules: Rules,
  heap: Heap,
  interchanges: List<Interchange>,
  doormat: Point,
  scenic: Journey,   // From Doormat to Open Air. The stations are laid out around it.
  outlook: Heading,  // From Open Air, there's nothing but sky this way.
}

pub fn Network.open_air(self) -> Point { @scenic.end() }

pub fn Network.line_names(self) -> List<Text> { @lines.map(line => line.name) }

pub fn build(errands: [Errand], rules: Rules) -> Network {
  require not errands.is_empty()
  claim result.heap.weeds.size == errands.size

  // Line n branches just as the weed that errand n grows.
  claim every line, errand in errands {
    result.heap.weeds[line].parents == growth.grow(errand.words, rules).parents
  }

  // Each line has a name, and no two read the same.
  claim result.lines.size == errands.size
  claim every later in 0..errands.size {
    every earlier in 0..later {
      names.look(result.lines[earlier].name) != names.look(result.lines[later].name)
    }
  }

  claim result.doormat.y == 0 and result.heap.weeds[0].knots.has(result.doormat)
  claim result.interchanges == interchanges.find(result.heap.weeds)
  claim journey.can_be_traced(
    result.scenic.legs, result.doormat, result.heap.weeds, result.interchanges,
  )

  weeds = errands.map(errand => growth.grow(errand.words, rules))
  pile = settling.pile_up(weeds, rules.wind)
  doormat = pile.weeds[0].knots.filter(at => at.y == 0).min_by(at => at.x)
    else panic("the first weed is on the ground")
  places = interchanges.find(pile.weeds)
  (scenic, outlook) = planner.plan(pile, places, doormat)
  Network {
    lines: lines.of(errands),
    rules,
    heap: pile,
    interchanges: places,
    doormat,
    scenic,
    outlook,
  }
}
