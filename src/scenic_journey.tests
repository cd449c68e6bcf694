import ./growth { Rules }
import ./samples { Count, network_of }

test "there are three changes, or as many as a short list has lines for" (
  count: Count,
  rules: Rules,
) {
  legs = network_of(count, rules).scenic.legs
  expect legs.size == min(count, 4)
  expect Set.of(legs.map(leg => leg.line)).size == legs.size
}

test "from Open Air, the beetle sees no twig" (count: Count, rules: Rules) {
  map = network_of(count, rules)
  knots = Set.of(map.heap.weeds.flat_map(weed => weed.knots))
  var at = map.open_air()
  for _ in 0..300 {
    at = at.step(map.outlook)
    expect not knots.has(at) and not house.is_solid(at)
  }
}

test "a large heap still takes three changes" {
  expect network_of(40, Rules { wind: each(0, 10) }).scenic.changes().size == 3
}

test "the way over the top can be traced too" {
  map = network_of(25, Rules {})
  weeds = map.heap.weeds
  knots = Set.of(weeds.flat_map(weed => weed.knots))
  planner = Planner {
    weeds,
    ranks: map.heap.ranks,
    places: map.interchanges,
    doormat: map.doormat,
    knots,
    extent: 300,
  }

  found = planner.over_the_top()
  expect found.last_leg().line == 24
  expect found.is_traceable(map.doormat, weeds, map.interchanges)
}

test "the way over the top may lead through a later weed to an earlier one" {
  map = network_of(3, Rules { wind: 0 })
  weeds = [0, 2, 1].map(index => map.heap.weeds[index])
  ranks = heap.checked(weeds)?.ranks else panic("they're in a row on the ground")
  places = interchanges.find(weeds)
  burying = weeds[2].knots.flat_map(at => Heading.all.map(way => at.step(way)))
  knots = Set.of(weeds.flat_map(weed => weed.knots) + burying)
  planner = Planner { weeds, ranks, places, doormat: map.doormat, knots, extent: 300 }
  expect planner.over_the_top().legs.map(leg => leg.line) == [0, 2, 1]
}
