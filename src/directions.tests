import ./growth { Rules }
import ./samples { Count, network_of }
import ./signing

test "each step names the station where its leg starts, and the line that it's on" (count: Count) {
  map = network_of(count, Rules {})
  signs = signing.sign(map)
  said = Directions(map.scenic, map.lines, signs).steps.map(step => step.action)
  expect said.size == map.scenic.legs.size + 1
  expect said[0] == "From Doormat, take the Shop 0 line."
  for index in 1..map.scenic.legs.size {
    station = signs.stations.filter(each => each.kind == :change)[index - 1]
    leg = map.scenic.legs[index]
    expect station.at == leg.start()
    expect said[index] == "At {station.name}, change to the Shop {leg.line} line."
  }

  expect said[said.size - 1].starts_with("Alight at Open Air.")
}

test "the card says how many changes there are" {
  (count, words) =
    each((1, "no changes"), (2, "one change"), (3, "two changes"), (6, "three changes"))
  map = network_of(count, Rules {})
  expect Card(map.scenic, map.lines, signing.sign(map)).summary.rows
    == ["Doormat to Open Air, with {words}"]
}

test "a single step is one minute, and doesn't go through the station that it starts at" {
  map = network_of(1, Rules {})
  leg = Leg { line: 0, points: map.scenic.legs[0].points[..2] }
  expect ride_in_words(leg, signing.sign(map)) == "1 minute, non-stop."
}
