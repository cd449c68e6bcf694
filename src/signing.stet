// Chooses the stations, and finds room for their names.
//
// The names that the map can't do without go first, and move out along a leader line if they have
// to. The rest are only added where they fit right beside their stations.

import ./board { Board }
import ./grid { Heading, Point }
import ./growth
import ./house
import ./ink { Ink }
import ./lettering { Block, Style }
import ./names
import ./network { Network }
import ./page { Box }
import ./station { Kind, Spot, Station }
import ./weed { Weed }

const stop_style = Style { size: 13 }
const interchange_style = Style { size: 12 }
const change_style = Style { size: 14, is_bold: true }
const end_style = Style { size: 19, is_bold: true }

const essential_stops = 3  // The errand itself, Tomorrow and Eventually.
const most_stops = 7

const leader_growth = 7                 // In pixels, from one try to the next.
const longest_leader = 100 * page.cell  // Past this, a name's last resort is to go straight up.

// Where a name would best go, in order.
const sides: List<Heading> = [
  :east,
  :west,
  :north,
  :south,
  :north_east,
  :north_west,
  :south_east,
  :south_west,
]

// What a name may do to find room. One that has to appear tries each of these in turn.
table Leeway   | may_pass_stations: Bool | may_cross_names: Bool {
  strict       | false                   | false
  past_station | true                    | false
  through_name | true                    | true
}

// `marked` has the point of every station so far, whether or not it has a name.
type Painter { board: Board, ink: Ink, marked: Set<Point> }

pub fn sign(map: Network) -> Board {
  rings = map.interchanges.map(place => place.at) + [map.doormat, map.open_air()]
  var painter = Painter { board: Board(), ink: Ink(map.heap.weeds), marked: Set.of(rings) }
  for at in rings { painter.ink.add_ring(at) }
  for at in map.scenic.changes() { painter.ink.add_badge(at) }
  painter.sign_journey(map)

  var free = map.heap.weeds.map(
    weed => weed.knots.filter(at => is_far_from(rings, at) and not is_on_surface(at))
  )
  painter.sign_stops(map, edit free, 0, essential_stops)
  painter.sign_interchanges(map)
  painter.sign_stops(map, edit free, essential_stops, most_stops)
  painter.board
}

// A stop's mark would stick into the ground or the house here.
fn is_on_surface(at: Point) -> Bool {
  at.y == 0 or house.is_roof(at) or (at.x == 0 and at.y < house.wall_height)
}

fn is_far_from(others: [Point], at: Point) -> Bool {
  others.all(other => other.squared_distance(at) > 2)
}

fn Painter.sign_journey(edit self, map: Network) {
  proved require @board.stations.is_empty()

  // The doormat's name goes in the ground, under the mat, where nothing else is drawn.
  block = end_style.wrapped(names.doormat, page.cell * 10)
  spot = Spot { at: map.doormat, kind: :doormat, side: :south }
  if not @add(Station(names.doormat, block, spot, 0)) { panic("the board is empty") }

  outside = Spot { at: map.open_air(), kind: :open_air, side: map.outlook }
  @insist(names.open_air, end_style, [outside] + all_around(outside.at, outside.kind))
  for index, at in map.scenic.changes() {
    name = names.unused(
      names.interchange(index),
      wanted => map.lines.any(line => names.look(line.name) == names.look(wanted))
        or @board.has_name(wanted),
    )
    @insist(name, change_style, all_around(at, :change))
  }
}

fn Painter.sign_interchanges(edit self, map: Network) {
  changes = map.scenic.changes()
  var number = changes.size
  for place in map.interchanges.filter(place => not changes.has(place.at)) {
    name = @unused(names.interchange(number))
    if @offer(name, interchange_style, all_around(place.at, :interchange)) { number += 1 }
  }
}

// The lines take turns, so that none takes all of its neighbors' room. `free` has the points of
// each line that aren't at or beside a station.
fn Painter.sign_stops(
  edit self,
  map: Network,
  edit free: List<List<Point>>,
  first: Size,
  end: Size,
) {
  for number in first..end {
    for line, weed in map.heap.weeds {
      name = @unused(names.stop(map.lines[line].name, map.lines[line].errand, number))
      spots = @stop_spots(weed, line, free[line])
      if number < essential_stops {
        @insist(name, stop_style, if spots.is_empty() { [@last_resort(map, line)] } else { spots })
      } else if not @offer(name, stop_style, spots) {
        continue
      }

      taken = @board.stations[@board.stations.size - 1].at
      free[line].retain(at => is_far_from([taken], at))
    }
  }
}

// Returns the tips and the straight stretches of a line, with those farthest from its other stops
// first. A tip counts as farther than it is, since a twig looks unfinished without a terminus.
fn Painter.stop_spots(self, weed: Weed, line: Size, free: [Point]) -> List<Spot> {
  stops = @board.stations.filter(other => {
    (other.kind is :stop(on, _) | :terminus(on, _)) and on == line
  })

  var spots = List<Spot>()
  for at in free {
    ways = weed.neighbors(weed.knot_at(at)).map(knot => grid.heading_between(weed.knots[knot], at))
    if ways is [along] {
      spots.append(all_around(at, :terminus(line, along)))
    } else if ways is [one, other] and one == other.turned(4) {
      for side in [one.turned(2), one.turned(-2)] {
        spots.push(Spot { at, kind: :stop(line, side), side })
      }
    }
  }

  around = page.pixel(weed.center).square((growth.max_reach + 1) * page.cell)
  nearby =
    @board.stations.filter(other => other.box.is_near(around) or other.leader_strikes(around))
  spots.retain(
    spot => not nearby.any(other => would_poke(spot, other.box) or other.seems_to_name(spot.at))
  )
  spots.sorted_by(spot => {
    gap = stops.map(stop => stop.at.squared_distance(spot.at)).min()
      else (200 - weed.center.squared_distance(spot.at))
    if spot.kind is :terminus(_, _) { -2 * gap } else { -gap }
  })
}

// Whether a stop's mark would reach into a name that's already there.
fn would_poke(spot: Spot, name: Box) -> Bool {
  spot.kind.bar(spot.at) is some(bar) and name.is_struck_by(bar.from, bar.to, page.line_width / 2)
}

// A line with no tip or straight stretch left gets its stop at the knot that has the most room.
fn Painter.last_resort(self, map: Network, line: Size) -> Spot {
  weed = map.heap.weeds[line]
  taken = @marked.keys()
  at = weed.knots.max_by(knot => {
    room = taken.map(other => other.squared_distance(knot)).min() else 0
    is_mistakable = @board.stations.any(other => other.seems_to_name(knot))
    (room > 0, not is_on_surface(knot), not is_mistakable, room)
  }) else panic("a weed has a root")

  side = sides.first_where(each_side => not weed.knots.has(at.step(each_side))) else :north
  Spot { at, kind: :stop(line, side), side }
}

fn all_around(at: Point, kind: Kind) -> List<Spot> { sides.map(side => Spot { at, kind, side }) }

fn Painter.unused(self, name: Str) -> Text {
  claim not @board.has_name(result)

  names.unused(name, wanted => @board.has_name(wanted))
}

// Adds a station at the first spot that has room for its name beside it, if there's one.
fn Painter.offer(edit self, name: Str, style: Style, spots: [Spot]) -> Bool {
  @try_spots(name, style.settings(name), spots, 0, :strict)
}

// Adds a station at one of the spots, however far away its name has to go.
fn Painter.insist(edit self, name: Str, style: Style, spots: [Spot]) {
  proved require not spots.is_empty(), not @board.has_name(name)
  claim has_gained(old @board, @board, name)

  @reach_out(name, style.settings(name), spots)
}

spec fn has_gained(before: Board, after: Board, name: Str) -> Bool {
  after.stations.size == before.stations.size + 1
    and before.stations.is_prefix_of(after.stations)
    and after.stations[before.stations.size].name == name
}

// Tries longer and longer thin lines, with more and more leeway. If none will do, the name goes
// straight up, since there's always room in the sky.
fn Painter.reach_out(edit self, name: Str, settings: [Block], spots: [Spot]) {
  proved require not settings.is_empty(), not spots.is_empty(), not @board.has_name(name)
  claim terminates
  claim has_gained(old @board, @board, name)

  for leeway in Leeway.all {
    invariant identical(self, old self)

    var unblocked = copy spots
    for length in 0..=longest_leader by leader_growth {
      invariant identical(self, old self)

      if @try_spots(name, settings, unblocked, length, leeway) { return }

      // A line that's blocked stays so as it grows. Asking is slow, so it's only done now and then.
      if length > 0 and length % (20 * leader_growth) == 0 {
        unblocked.retain(spot => not @is_blocked(Station(name, settings[0], spot, length), leeway))
      }
    }
  }

  skyward = Spot { ..spots[0], side: :north }
  var length = 0
  loop {
    invariant identical(self, old self) and length >= 0
    decreases -skyward.at.y * page.cell - length - skyline(self)

    added = Station(name, settings[0], skyward, length)
    if @ink.is_clear(added.box) and @add(added) { return }
    length += leader_growth
  }
}

// Nothing is in the way of a name that's wholly above this.
spec fn skyline(painter: Painter) -> Int {
  min(ink.skyline(painter.ink), board.skyline(painter.board))
}

fn Painter.try_spots(
  edit self,
  name: Str,
  settings: [Block],
  spots: [Spot],
  leader_length: Size,
  leeway: Leeway,
) -> Bool {
  claim if result { has_gained(old @board, @board, name) } else { identical(self, old self) }

  for spot in spots {
    for block in settings {
      added = Station(name, block, spot, leader_length)
      if not @ink.is_clear(added.box) { continue }
      if @is_blocked(added, leeway) { continue }
      if not leeway.may_pass_stations and @marked.any(at => added.is_named_beside(at)) { continue }
      if @add(added) { return true }
    }
  }

  false
}

// A thin line that ran through another station would seem to start there, and one that ran through
// another name would seem to end there.
fn Painter.is_blocked(self, added: Station, leeway: Leeway) -> Bool {
  if added.leader is none { return false }
  (not leeway.may_pass_stations and @marked.any(at => added.leads_through(at)))
    or (not leeway.may_cross_names
      and @board.stations.any(other => added.leader_strikes(other.box)))
}

fn Painter.add(edit self, added: Station) -> Bool {
  claim if result { has_gained(old @board, @board, added.name) } else { identical(self, old self) }

  if not @board.try_add(added) { return false }
  @marked.add(added.at)
  if added.kind.bar(added.at) is some(bar) { @ink.add_line(bar.from, bar.to) }
  if added.leader is some(end) { @ink.add_line(page.pixel(added.at), end) }
  true
}
