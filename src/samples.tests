// Weeds, heaps and networks for other modules' tests.

import ./errands { Errand }
import ./grid { Heading, Point }
import ./growth { Rules }
import ./heap { Heap }
import ./network { Network }
import ./settling
import ./weed { Weed }

pub type Count = Int where 1 <= it <= 9

pub fn heap_of(count: Int, rules: Rules) -> Heap {
  weeds = List.filled_by(count, number => growth.grow("errand {number}", rules))
  settling.pile_up(weeds, rules.wind)
}

pub fn network_of(count: Int, rules: Rules) -> Network {
  list =
    List.filled_by(count, number => Errand { words: "errand {number}", place: "Shop {number}" })
  network.build(list, rules)
}

// Each line has to have an errand.
pub fn network_for(lines: [Str], rules: Rules) -> Network {
  network.build(lines.map(line => errands.read(line) else panic("it has words")), rules)
}

const mixed: List<Text> = [
  "vet",
  "return library books",
  "WWWWWWWWWWWWWWWWWWWW",
  "mmmmmm mmmmmm mmmmmm",
  "郵便局郵便局郵便局郵便局",
]

// Its errands have short names and long ones.
pub fn mixed_network(count: Int, rules: Rules) -> Network {
  network_for(List.filled_by(count, number => mixed[number % mixed.size][..]), rules)
}

const everyday: List<Str> = [
  "go to the post office",
  "call the dentist",
  "bank",
  "return library books",
]

pub fn everyday_network(rules: Rules) -> Network { network_for(everyday, rules) }

// A weed with no forks, which takes these steps from its root at (x, y). Its center is the origin.
pub fn twig(x: Int, y: Int, headings: [Heading]) -> Weed {
  var weed = Weed(Point { x, y }, 1)
  for knot, heading in headings { _ = weed.extend(knot, heading) }
  weed
}
