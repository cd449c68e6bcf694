import ./errands
import ./growth { Rules }
import ./samples { Count, network_of }

test "every line has its three stops, and every change has a name" (count: Count, rules: Rules) {
  map = network_of(count, rules)
  signs = sign(map)
  for line, weed in map.heap.weeds {
    for name in ["Shop {line}", "Shop {line} Tomorrow", "Shop {line} Eventually"] {
      expect signs.stations.any(station => station.name == name and weed.knots.has(station.at))
    }
  }

  expect signs.name_at(map.doormat) == "Doormat"
  expect signs.name_at(map.journey.open_air()) == "Open Air"
  expect map.journey.changes().all(at => not signs.name_at(at).is_empty())
  expect Set.of(signs.stations.map(station => station.at)).size == signs.stations.size
}

test "no name covers a twig" (count: Count, rules: Rules) {
  map = network_of(count, rules)
  knots = map.heap.weeds.flat_map(weed => weed.knots.map(at => page.pixel(at)))
  for named in sign(map).stations {
    box = named.box
    expect not knots.any(at => box.left <= at.x <= box.right and box.top <= at.y <= box.bottom)
  }
}

test "errands that are named after each other's stations still get their own" {
  lines = ["bank", "bank", "bank tomorrow", "doormat", "open air", "dither cross"]
  list = List.filled_by(lines.size, index => errands.read(lines[index]) else panic("it has words"))
  signs = sign(network.build(list, Rules {}))
  for name in ["Bank", "Bank Again", "Bank Tomorrow Again", "Doormat Again", "Dither Cross Again"] {
    expect signs.has_name(name)
  }
}

test "any words can be signed" (line: Text) {
  errand = errands.read(line) else return
  expect sign(network.build([errand, errand], Rules {})).stations.size >= 9
}

fn blank_painter(map: Network) -> Painter { Painter { board: Board(), ink: Ink(map.heap.weeds) } }

test "a line with no free spot still gets its three stops" (count: Count, rules: Rules) {
  map = network_of(count, rules)
  var painter = blank_painter(map), free = List.filled(count, List<Point>())
  painter.sign_stops(map, edit free, 0, most_stops)
  stops = painter.board.stations
  expect stops.size == 3 * count and Set.of(stops.map(stop => stop.at)).size == stops.size
  for stop in stops {
    expect stop.kind is :stop(line, _)
      and map.heap.weeds[line].knots.has(stop.at)
      and stop.name.starts_with("Shop {line}")
    expect not map.interchanges.any(place => place.at == stop.at)
  }
}

test "a name whose only side is into the ground goes straight up" {
  map = network_of(1, Rules {})
  var painter = blank_painter(map)
  painter.insist("Bank", stop_style, [Spot { at: map.doormat, kind: :interchange, side: :south }])
  [placed] = painter.board.stations else panic("one station was added")
  expect placed.leader is some(end) and end.x == page.pixel(map.doormat).x and end.y < 0
  expect Ink(map.heap.weeds).is_clear(placed.box)
}
