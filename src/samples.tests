// Heaps and networks for other modules' tests.

import ./errands { Errand }
import ./growth { Rules }
import ./heap { Heap }
import ./network { Network }
import ./settling

pub type Count = Int where 1 <= it <= 9

pub fn heap_of(count: Int, rules: Rules) -> Heap {
  weeds = List.filled_by(count, number => growth.grow("errand {number}", rules))
  settling.pile_up(weeds, rules.wind)
}

pub fn network_of(count: Int, rules: Rules) -> Network {
  list =
    List.filled_by(count, number => Errand { words: "errand {number}", place: "Shop {number}" })
  network.build(list, rules)
}
