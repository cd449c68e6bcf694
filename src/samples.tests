// Heaps for other modules' tests.

import ./growth { Rules }
import ./heap { Heap }
import ./settling

pub type Count = Int where 1 <= it <= 9

pub fn heap_of(count: Int, rules: Rules) -> Heap {
  weeds = List.filled_by(count, number => growth.grow("errand {number}", rules))
  settling.pile_up(weeds, rules.wind)
}
