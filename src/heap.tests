import ./growth { Rules }
import ./samples { Count, heap_of }

test "a heap that blew in passes the check, with the same ranks" (count: Count, rules: Rules) {
  pile = heap_of(count, rules)
  expect checked(pile.weeds) == pile
}

// Three weeds on the ground, each of which only touches the next.
fn row() -> List<Weed> { heap_of(3, Rules { wind: 0 }).weeds }

test "a weed may be reached by way of a later one, but it has to be reached" {
  weeds = row()
  expect checked([weeds[0], weeds[2], weeds[1]]) is some(pile) and pile.ranks == [0, 2, 1]
  expect checked([weeds[0], weeds[2]]) is none
}

test "the first weed has to block the door, and no twig may lie along another" {
  weeds = row()
  expect checked(weeds[1..]) is none
  expect checked([weeds[0], weeds[1], weeds[1]]) is none
}

test "a weed can't rest on later ones alone" {
  var weeds = copy heap_of(9, Rules {}).weeds
  aloft = weeds.find_where(weed => not weed.knots.any(at => at.y == 0 or house.is_roof(at)))
    else panic("nine weeds pile up")
  lifted = weeds.remove(aloft)
  weeds.insert(1, lifted)
  expect checked(weeds) is none
}
