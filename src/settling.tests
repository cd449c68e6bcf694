import ./growth { Rules }
import ./samples { Count, heap_of }

test "the first weed leans on the door, and each other touches an earlier one" (
  count: Count,
  rules: Rules,
) {
  weeds = heap_of(count, rules).weeds
  expect weeds[0].knots.any(at => at.y == 0)
  expect weeds[0].knots.any(at => at.x == 0 and at.y <= house.door_height)
  for index in 1..weeds.size {
    expect weeds[..index].any(other => other.knots.any(at => weeds[index].knots.has(at)))
  }
}

test "twigs never share a step, or cross between lattice points" (count: Count, rules: Rules) {
  var middles = List<Point>()
  for weed in heap_of(count, rules).weeds {
    for knot in 1..weed.knots.size {
      middles.push(weed.knots[knot].plus(weed.knots[weed.parents[knot]]))
    }
  }

  expect Set.of(middles).size == middles.size
}

fn height(wind: Dial) -> Int { heap_of(12, Rules { wind }).weeds.sum(weed => weed.center.y) }

expect height(0) < height(10)

test "a weed that's off the ground isn't perched on a single weed" {
  weeds = heap_of(12, Rules { wind: each(0, 4, 10), seed: each(0..4) }).weeds
  for index, weed in weeds {
    if weed.knots.any(at => at.y == 0 or house.is_roof(at)) { continue }
    props = weeds[..index].filter(other => other.knots.any(at => weed.knots.has(at)))
    expect props.any(prop => prop.center.x < weed.center.x)
    expect props.any(prop => prop.center.x > weed.center.x)
  }
}

test "dense weeds in a gale still find a place" {
  expect heap_of(4, Rules { forking: 10, curl: 2, wind: 10, seed: 4 }).weeds.size == 4
}

test "a second weed that can't meet the first cleanly on the ground still finds a place" {
  rules =
    each(Rules { forking: 8, curl: 3, wind: 0 }, Rules { forking: 8, curl: 0, wind: 0, seed: 8 })
  expect heap_of(2, rules).weeds.size == 2
}

// Of 100,000 heaps, this is the one in which a fourth weed had the fewest places to choose from.
test "a fourth weed that can hardly continue the chain still finds a place" {
  expect heap_of(4, Rules { forking: 8, curl: 1, wind: 0, seed: 305427 }).weeds.size == 4
}
