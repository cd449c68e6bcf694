// Chooses the stations, and finds room for their names.
//
// The names that the map can't do without go first, and move out along a leader line if they have
// to. The rest are only added where they fit right beside their stations.

import ./board { Board, Label }
import ./grid { Heading, Point }
import ./house
import ./ink { Ink }
import ./lettering { Block, Style }
import ./names
import ./network { Network }
import ./page { Box, Pixel }
import ./weed { Weed }

pub const tick_length = 10

const stop_style = Style { size: 13 }
const interchange_style = Style { size: 12 }
const change_style = Style { size: 14, is_bold: true }
const end_style = Style { size: 19, is_bold: true }

const essential_stops = 3  // The errand itself, Tomorrow and Eventually.
const most_stops = 7

pub type Kind =
  | journey_end
  | change(number: Int)
  | interchange
  | stop(line: Size, tick: Heading)
  | terminus(line: Size, along: Heading)

// `leader` is where a thin line from the station ends, if its name couldn't go beside it.
pub data Station { name: Text, at: Point, kind: Kind, leader: Pixel? }

// Station n's name is label n.
pub data Signs { stations: List<Station>, board: Board }

// A station that could be made, with the side that its name would go on.
data Spot { at: Point, kind: Kind, side: Heading }

type Painter { signs: Signs, ink: Ink }

pub fn sign(map: Network) -> Signs {
  var painter = Painter { signs: Signs { stations: [], board: Board() }, ink: Ink(map.heap.weeds) }
  rings = map.interchanges.map(place => place.at) + [map.doormat, map.journey.open_air()]
  for at in rings { painter.ink.add_ring(at) }
  painter.sign_journey(map)

  var free = map.heap.weeds.map(
    weed => weed.knots.filter(at => is_far_from(rings, at) and not is_on_surface(at))
  )
  painter.sign_stops(map, edit free, 0, essential_stops)
  painter.sign_interchanges(map)
  painter.sign_stops(map, edit free, essential_stops, most_stops)
  painter.signs
}

pub fn Signs.name_at(self, at: Point) -> Text {
  (@stations.first_where(station => station.at == at) else panic("there's a station here")).name
}

// A stop's mark would stick into the ground or the house here.
fn is_on_surface(at: Point) -> Bool {
  at.y == 0 or house.is_roof(at) or (at.x == 0 and at.y < house.wall_height)
}

fn is_far_from(others: [Point], at: Point) -> Bool {
  others.all(other => other.squared_distance(at) > 2)
}

fn Painter.sign_journey(edit self, map: Network) {
  // The doormat's name goes in the ground, under the mat, where nothing else is drawn.
  block = end_style.wrapped(names.doormat, page.cell * 10)
  spot = Spot { at: map.doormat, kind: :journey_end, side: :south }
  if not @add(label_at(names.doormat, block, spot, 22), spot, none) { panic("the board is empty") }

  outside = Spot { at: map.journey.open_air(), kind: :journey_end, side: map.journey.outlook }
  @insist(names.open_air, end_style, [outside] + all_around(outside.at, outside.kind))
  for index, at in map.journey.changes() {
    name = names.unused(names.interchange(index), wanted => map.line_names.has(wanted))
    @insist(name, change_style, all_around(at, :change(index + 1)))
  }
}

fn Painter.sign_interchanges(edit self, map: Network) {
  changes = map.journey.changes()
  var number = changes.size
  for place in map.interchanges.filter(place => not changes.has(place.at)) {
    name = @unused(names.interchange(number))
    if @offer(name, interchange_style, all_around(place.at, :interchange)) { number += 1 }
  }
}

// The lines take turns, so that none takes all of its neighbors' room. `free` has the points of
// each line that aren't at or beside a station.
fn Painter.sign_stops(
  edit self,
  map: Network,
  edit free: List<List<Point>>,
  first: Size,
  end: Size,
) {
  for number in first..end {
    for line, weed in map.heap.weeds {
      name = @unused(names.stop(map.line_names[line], line, number))
      spots = @stop_spots(weed, line, free[line])
      if number < essential_stops {
        @insist(name, stop_style, spots)
      } else if not @offer(name, stop_style, spots) {
        continue
      }

      taken = @signs.stations[@signs.stations.size - 1].at
      free[line].retain(at => is_far_from([taken], at))
    }
  }
}

// Returns the tips and the straight stretches of a line, with those farthest from its other stops
// first. A tip counts as farther than it is, since a twig looks unfinished without a terminus.
fn Painter.stop_spots(self, weed: Weed, line: Size, free: [Point]) -> List<Spot> {
  stops = @signs.stations.filter(station => {
    (station.kind is :stop(on, _) | :terminus(on, _)) and on == line
  })

  var spots = List<Spot>()
  for at in free {
    ways = weed.neighbors(weed.knot_at(at)).map(knot => grid.heading_between(weed.knots[knot], at))
    if ways is [along] {
      spots.append(all_around(at, :terminus(line, along)))
    } else if ways is [one, other] and one == other.turned(4) {
      for side in [one.turned(2), one.turned(-2)] {
        spots.push(Spot { at, kind: :stop(line, side), side })
      }
    }
  }

  spots.sorted_by(spot => {
    gap = stops.map(stop => stop.at.squared_distance(spot.at)).min()
      else (200 - weed.center.squared_distance(spot.at))
    if spot.kind is :terminus(_, _) { -2 * gap } else { -gap }
  })
}

fn all_around(at: Point, kind: Kind) -> List<Spot> {
  sides: List<Heading> = [
    :east,
    :west,
    :north,
    :south,
    :north_east,
    :north_west,
    :south_east,
    :south_west,
  ]
  sides.map(side => Spot { at, kind, side })
}

fn Painter.unused(self, name: Str) -> Text {
  names.unused(name, wanted => @signs.board.has_name(wanted))
}

// Adds a station at the first spot that has room for its name beside it, if there's one.
fn Painter.offer(edit self, name: Str, style: Style, spots: [Spot]) -> Bool {
  @try_spots(name, style.settings(name), spots, 0)
}

// Adds a station at one of the spots, however far away its name has to go. There's always room in
// the sky.
fn Painter.insist(edit self, name: Str, style: Style, spots: [Spot]) {
  require not spots.is_empty() and not @signs.board.has_name(name)

  settings = style.settings(name)
  var leader_length = 0
  while not @try_spots(name, settings, spots, leader_length) { leader_length += 7 }
}

fn Painter.try_spots(
  edit self,
  name: Str,
  settings: [Block],
  spots: [Spot],
  leader_length: Int,
) -> Bool {
  for spot in spots {
    gap = leader_length + if spot.kind is :journey_end | :change(_) { 15 } else { 12 }
    leader = if leader_length > 0 { page.pixel(spot.at).toward(spot.side, gap - 1) } else { none }
    for block in settings {
      label = label_at(name, block, spot, gap)
      if @ink.is_clear(label.box) and @add(label, spot, leader) { return true }
    }
  }

  false
}

fn Painter.add(edit self, label: Label, spot: Spot, leader: Pixel?) -> Bool {
  if not @signs.board.try_add(label) { return false }
  @signs.stations.push(Station { name: label.name, at: spot.at, kind: spot.kind, leader })
  if spot.kind is :terminus(_, _) { @ink.add_ring(spot.at) }
  from = page.pixel(spot.at)
  @ink.add_line(from, leader else from.toward(spot.side, tick_length))
  true
}

// Puts a block of text this far from a spot, on the spot's side.
fn label_at(name: Str, block: Block, spot: Spot, gap: Int) -> Label {
  anchor = page.pixel(spot.at).toward(spot.side, gap)
  left = anchor.x - block.width * (1 - spot.side.dx) / 2
  top = anchor.y - block.height * (1 + spot.side.dy) / 2
  align: lettering.Align = match spot.side.dx {
    1 => :left
    0 => :center
    else => :right
  }

  Label {
    name,
    block,
    align,
    box: Box { left, top, right: left + block.width, bottom: top + block.height },
  }
}
