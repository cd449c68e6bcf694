import ./growth { Rules }
import ./samples { Count, heap_of }

test "in a heap, no two interchanges are at one point or next to each other" (
  count: Count,
  rules: Rules,
) {
  found = find(heap_of(count, rules).weeds)
  expect found.size >= count - 1
  for index, place in found {
    expect found[..index].all(other => other.at.squared_distance(place.at) >= 4)
  }
}
