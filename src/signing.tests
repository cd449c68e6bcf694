import unicode
import ./errands
import ./growth { Rules }
import ./samples { Count, everyday_network, mixed_network, network_for, network_of }

test "every line has its three stops, and every change has a name" (count: Count, rules: Rules) {
  map = network_of(count, rules)
  signs = sign(map)
  for line, weed in map.heap.weeds {
    for name in ["Shop {line}", "Shop {line} Tomorrow", "Shop {line} Eventually"] {
      expect signs.stations.any(station => station.name == name and weed.knots.has(station.at))
    }
  }

  expect signs.name_at(map.doormat) == "Doormat"
  expect signs.name_at(map.open_air()) == "Open Air"
  expect map.scenic.changes().all(at => signs.name_at(at) is some(name) and not name.is_empty())
  expect Set.of(signs.stations.map(station => station.at)).size == signs.stations.size
}

fn Network.line_names(self) -> List<Text> { @lines.map(line => line.name) }

fn squared_gap(box: page.Box, at: page.Pixel) -> Int {
  across = max(max(box.left - at.x, at.x - box.right), 0)
  down = max(max(box.top - at.y, at.y - box.bottom), 0)
  across * across + down * down
}

fn is_within(box: page.Box, radius: F64, at: page.Pixel) -> Bool {
  F64(squared_gap(box, at)) <= radius * radius
}

// Tries each pixel from one end to the other.
fn is_on_line(box: page.Box, radius: F64, from: page.Pixel, to: page.Pixel) -> Bool {
  length = max((to.x - from.x).abs(), (to.y - from.y).abs())
  if not is_within(box, radius + F64(2 * length), from) { return false }
  for gone in 0..=length {
    at = page.Pixel {
      x: from.x + (to.x - from.x).sign() * gone,
      y: from.y + (to.y - from.y).sign() * gone,
    }

    if is_within(box, radius, at) { return true }
  }

  false
}

// Returns what each name covers. The sizes are those that are drawn, and owe nothing to `Ink`.
fn covered(map: Network) -> List<Text> {
  var found = List<Text>()
  signs = sign(map)
  bars = signs.stations.filter_map(other => other.kind.bar(other.at))
  for named in signs.stations {
    box = named.box
    for weed in map.heap.weeds {
      for knot in 1..weed.knots.size {
        from = page.pixel(weed.knots[weed.parents[knot]])
        if is_on_line(box, 3.0, from, page.pixel(weed.knots[knot])) {
          found.push("{named.name} covers a twig")
        }
      }
    }

    if map.interchanges.any(place => is_within(box, 7.75, page.pixel(place.at)))
        or map.scenic.changes().any(at => is_within(box, 11.25, page.pixel(at))) {
      found.push("{named.name} covers a ring")
    }

    if bars.any(bar => is_on_line(box, 1.0, bar.from, bar.to)) {
      found.push("{named.name} covers a stop's mark")
    }

    if signs.stations.any(
      other => other.name != named.name
        and other.leader is some(end)
        and is_on_line(box, 0.6, page.pixel(other.at), end)
    ) {
      found.push("{named.name} covers another's thin line")
    }

    if named.kind is :doormat { continue }  // Its place is in the ground.
    if box.bottom > 0 or (box.left < 0 and box.right > -14 * 24 and box.bottom > -20 * 24) {
      found.push("{named.name} covers the ground or the house")
    }
  }

  found
}

test "no name covers a twig, a mark, a thin line or the house" (count: Count, rules: Rules) {
  expect covered(mixed_network(count, rules)) == []
}

test "no name covers anything in a large, dense heap" {
  set_time_limit(120s)
  expect covered(mixed_network(25, Rules { forking: 10, wind: 10 })) == []
}

// Returns the names that a reader could give to the wrong station, including an unnamed ring.
fn misread(map: Network) -> List<Text> {
  var found = List<Text>()
  signs = sign(map)
  marked = signs.stations.map(other => other.at) + map.interchanges.map(place => place.at)
  for named in signs.stations {
    own = page.pixel(named.at)
    for other in marked.filter(at => at != named.at).map(at => page.pixel(at)) {
      if named.leader is some(end) {
        if is_on_line(other.square(0), 8.0, own, end) {
          found.push("{named.name} is tied to another station too")
        }

        if is_within(named.box, 12.0, other) {
          found.push("{named.name} is beside another station")
        }
      } else if squared_gap(named.box, other) <= squared_gap(named.box, own) {
        found.push("{named.name} is as near to another station")
      }
    }
  }

  found
}

test "each name can only be read as its own station's" (count: Count, rules: Rules) {
  expect misread(mixed_network(count, rules)) == []
}

test "no name can be misread in a large, dense heap" {
  set_time_limit(120s)
  expect misread(mixed_network(25, Rules { forking: 10, wind: 10 })) == []
}

test "a name keeps off the edge of a numbered ring" {
  expect covered(everyday_network(Rules { seed: 21 })) == []
}

test "a later stop's mark keeps out of an earlier name" {
  expect covered(everyday_network(Rules { seed: 15 })) == []
}

test "a later thin line keeps out of an earlier name" {
  expect covered(everyday_network(Rules { seed: 382 })) == []
}

test "the thin line from a change doesn't run through another ring" {
  map = everyday_network(Rules { wind: 6, forking: 5, curl: 0, seed: 97 })
  change = sign(map).stations.first_where(named => named.at == map.scenic.changes()[1])
    else panic("no badge")
  end = change.leader else page.pixel(change.at)
  for place in map.interchanges.filter(place => place.at != change.at) {
    expect not page.pixel(place.at).square(6).is_struck_by(page.pixel(change.at), end, 0)
  }
}

test "a name isn't nearer to another ring than to its own station" {
  map = everyday_network(Rules { seed: 31 })
  for named in sign(map).stations {
    expect not map.interchanges.any(place => is_within(named.box, 11.0, page.pixel(place.at)))
  }
}

test "errands that are named after each other's stations still get their own" {
  lines = ["bank", "bank", "bank tomorrow", "doormat", "open air", "dither cross"]
  signs = sign(network_for(lines, Rules {}))
  for name in ["Bank", "Bank Again", "Bank Tomorrow Again", "Doormat Again", "Dither Cross Again"] {
    expect signs.has_name(name)
  }
}

test "names that only differ by what doesn't show are told apart" {
  map = network_for(["bank", "bank\u{200d}", "bank\u{fe0f} tomorrow"], Rules {})
  expect map.line_names() == ["Bank", "Bank\u{200d} Again", "Bank\u{fe0f} Tomorrow"]
  expect sign(map).stations.any(station => station.name == "Bank Tomorrow Again")
}

// Errands that could be given the name of another line, a stop, a change or an end of the journey.
const clashing: List<Text> = [
  "bank",
  "bank again",
  "bank 3",
  "bank tomorrow",
  "bank in theory",
  "doormat",
  "open air",
  "dither cross",
  "kettle circus",
  "sofa park",
  "straße",
  "οδός",
  "épicerie",
]

type Clashing = Int where 0 <= it < clashing.size

// How one of those is typed. Each bit of `capitals` and of `joiners` stands for one character.
data Spelling { errand: Clashing, capitals: u16, joiners: u16 }

type Spellings = List<Spelling> where 1 <= it.size <= 5

fn Spelling.typed(self) -> Text {
  var text = ""
  for index, c in clashing[@errand].char_list() {
    text.add(if (@capitals >> index) & 1 == 1 { unicode.upper("{c}") } else { "{c}" })
    if (@joiners >> index) & 1 == 1 { text.add("\u{200d}") }
  }

  text
}

// It owes nothing to `names.look`, which the claims share with the code.
fn aloud(name: Str) -> Text {
  shown = name.chars.filter(c => not unicode.is_default_ignorable(c)).map(c => "{c}").join("")
  unicode.nfd(unicode.upper(shown))
}

fn repeated_aloud(all_names: [Text]) -> List<Text> {
  all_names.filter(name => all_names.count(other => aloud(other) == aloud(name)) > 1)
}

test "no two lines, and no two stations, are the same when read aloud" (spellings: Spellings) {
  // Each errand is there in lower case too, so that there's always a clash.
  lines = spellings.flat_map(spelling => [spelling.typed(), clashing[spelling.errand]])
  map = network_for(lines.map(line => line[..]), Rules {})
  expect repeated_aloud(map.line_names() + ["Doormat", "Open Air"]) == []
  expect repeated_aloud(sign(map).stations.map(station => station.name)) == []
  for line, typed in lines {
    expect map.line_names()[line].starts_with(errands.read(typed)?.place else panic("it has words"))
  }
}

test "a change gives way to a line of its name, however that's typed" {
  typed = each("Dither Cross", "DITHER CROSS", "Dither Cro\u{200d}sS")
  map = network_for([typed, "bank"], Rules {})
  signs = sign(map)
  expect signs.name_at(map.scenic.changes()[0]) == "Dither Cross Again"
  expect signs.stations.any(
    station => station.name == typed and station.kind is :stop(0, _) | :terminus(0, _)
  )
}

test "any words can be signed" (line: Text) {
  errand = errands.read(line) else return
  expect sign(network.build([errand, errand], Rules {})).stations.size >= 9
}

fn blank_painter(map: Network) -> Painter {
  Painter {
    board: Board(),
    ink: Ink(map.heap.weeds),
    marked: Set.of(map.interchanges.map(place => place.at)),
  }
}

test "a line with no free spot still gets its three stops" (count: Count, rules: Rules) {
  map = network_of(count, rules)
  var painter = blank_painter(map), free = List.filled(count, List<Point>())
  painter.sign_stops(map, edit free, 0, most_stops)
  stops = painter.board.stations
  expect stops.size == 3 * count and Set.of(stops.map(stop => stop.at)).size == stops.size
  for stop in stops {
    expect stop.kind is :stop(line, _)
      and map.heap.weeds[line].knots.has(stop.at)
      and stop.name.starts_with("Shop {line}")
    expect not map.interchanges.any(place => place.at == stop.at)
  }
}

test "a name whose only side is into the ground goes straight up" {
  map = network_of(1, Rules {})
  var painter = blank_painter(map)
  painter.insist("Bank", stop_style, [Spot { at: map.doormat, kind: :interchange, side: :south }])
  [placed] = painter.board.stations else panic("one station was added")
  expect placed.leader is some(end) and end.x == page.pixel(map.doormat).x and end.y < 0
  expect Ink(map.heap.weeds).is_clear(placed.box)
}
