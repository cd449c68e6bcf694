import ./growth { Rules }
import ./samples { Count, network_of }

test "there are three changes, or as many as a short list has lines for" (
  count: Count,
  rules: Rules,
) {
  legs = network_of(count, rules).scenic.legs
  expect legs.size == min(count, 4)
  expect Set.of(legs.map(leg => leg.line)).size == legs.size
}

test "from Open Air, the beetle sees no twig" (count: Count, rules: Rules) {
  map = network_of(count, rules)
  knots = Set.of(map.heap.weeds.flat_map(weed => weed.knots))
  var at = map.open_air()
  for _ in 0..300 {
    at = at.step(map.outlook)
    expect not knots.has(at) and not house.is_solid(at)
  }
}

test "a large heap still takes three changes" {
  expect network_of(40, Rules { wind: each(0, 10) }).scenic.changes().size == 3
}

test "the way over the top can be traced too" {
  map = network_of(25, Rules {})
  weeds = map.heap.weeds
  knots = Set.of(weeds.flat_map(weed => weed.knots))
  planner = Planner { weeds, places: map.interchanges, doormat: map.doormat, knots, extent: 300 }
  found = planner.over_the_top()
  expect found.last_leg().line == 24
  expect found.is_traceable(map.doormat, weeds, map.interchanges)
}
