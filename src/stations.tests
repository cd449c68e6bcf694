import ./errands
import ./growth { Rules }
import ./samples { Count, network_of }

test "every line has its three stops, and every change has a name" (count: Count, rules: Rules) {
  map = network_of(count, rules)
  signs = sign(map)
  for line, weed in map.heap.weeds {
    for name in ["Shop {line}", "Shop {line} Tomorrow", "Shop {line} Eventually"] {
      expect signs.stations.any(station => station.name == name and weed.knots.has(station.at))
    }
  }

  expect signs.name_at(map.doormat) == "Doormat"
  expect signs.name_at(map.journey.open_air()) == "Open Air"
  expect map.journey.changes().all(at => not signs.name_at(at).is_empty())
  expect Set.of(signs.stations.map(station => station.at)).size == signs.stations.size
}

test "no name covers a twig" (count: Count, rules: Rules) {
  map = network_of(count, rules)
  knots = map.heap.weeds.flat_map(weed => weed.knots.map(at => page.pixel(at)))
  for named in sign(map).stations {
    box = named.box
    expect not knots.any(at => box.left <= at.x <= box.right and box.top <= at.y <= box.bottom)
  }
}

test "errands that are named after each other's stations still get their own" {
  lines = ["bank", "bank", "bank tomorrow", "doormat", "open air", "dither cross"]
  list = List.filled_by(lines.size, index => errands.read(lines[index]) else panic("it has words"))
  signs = sign(network.build(list, Rules {}))
  for name in ["Bank", "Bank Again", "Bank Tomorrow Again", "Doormat Again", "Dither Cross Again"] {
    expect signs.has_name(name)
  }
}

test "any words can be signed" (line: Text) {
  errand = errands.read(line) else return
  expect sign(network.build([errand, errand], Rules {})).stations.size >= 9
}
