// A station, and where its name is drawn.

import ./grid { Heading, Point }
import ./lettering { Align, Block }
import ./page { Box, Pixel }

pub type Kind =
  | doormat
  | open_air
  | change  // The scenic journey changes here, so it's named in bold whatever journey is drawn.
  | interchange
  | stop(line: Size, tick: Heading)
  | terminus(line: Size, along: Heading)

// A station that could be made, with the side that its name would go on.
pub data Spot { at: Point, kind: Kind, side: Heading }

const tick_length = 10
const terminus_reach = 8  // From the line to either end of the bar across it.
const ring_radius = 8

// A stop's mark, which is a short piece of its line's color.
pub data Bar { line: Size, from: Pixel, to: Pixel }

// Returns none for the stations that have a ring or a diamond.
pub fn Kind.bar(self, at: Point) -> Bar? {
  center = page.pixel(at)
  match self {
    :stop(line, tick) => Bar { line, from: center, to: center.toward(tick, tick_length) }
    :terminus(line, along) => Bar {
      line,
      from: center.toward(along.turned(2), terminus_reach),
      to: center.toward(along.turned(-2), terminus_reach),
    }
    :doormat | :open_air | :change | :interchange => none
  }
}

// `leader` is where a thin line from the station ends, if its name couldn't go beside it.
pub type Station {
  pub readonly name: Text,
  pub readonly at: Point,
  pub readonly kind: Kind,
  pub readonly leader: Pixel?,
  pub readonly block: Block,
  pub readonly align: Align,
  pub readonly box: Box,
}
  // The name is at the end of the thin line, or else right beside the station.
  claim if @leader is some(end) {
    is_within(@box, 1, end.x, end.y)
  } else {
    is_within(@box, farthest_beside(@kind), @at.x * page.cell, -@at.y * page.cell)
  }
  // It's never on top of the station.
  claim not is_within(@box, 7, @at.x * page.cell, -@at.y * page.cell)
  // The box is just large enough for the name.
  claim @box.right - @box.left == @block.width and @box.bottom - @box.top == @block.height

spec fn is_within(box: Box, distance: Int, x: Int, y: Int) -> Bool {
  box.left - distance <= x <= box.right + distance
    and box.top - distance <= y <= box.bottom + distance
}

// In pixels. The doormat's name is farther than the others, since it goes under the mat.
spec fn farthest_beside(kind: Kind) -> Int {
  if kind is :doormat { 22 } else { 15 }
}

// From the middle of a station to a name that's beside it.
table name_gap(kind: Kind) -> Int {
  :doormat                                       => 22
  :open_air or :change                           => 15
  :interchange or :stop(_, _) or :terminus(_, _) => 12
}

// Puts the name on the spot's side, beyond a thin line if `leader_length` isn't 0.
pub fn Station.new(name: Str, block: Block, spot: Spot, leader_length: Size) -> Station {
  center = page.pixel(spot.at)
  gap = name_gap(spot.kind) + leader_length
  anchor = center.toward(spot.side, gap)
  left = anchor.x - block.width * (1 - spot.side.dx) / 2
  top = anchor.y - block.height * (1 + spot.side.dy) / 2
  align: Align = match spot.side.dx {
    1 => :left
    0 => :center
    else => :right
  }

  Station {
    name,
    at: spot.at,
    kind: spot.kind,
    leader: if leader_length > 0 { center.toward(spot.side, gap - 1) } else { none },
    block,
    align,
    box: Box { left, top, right: left + block.width, bottom: top + block.height },
  }
}

// Whether a reader could take the name for that of another station, at this point.
pub fn Station.seems_to_name(self, other: Point) -> Bool {
  @is_named_beside(other) or @leads_through(other)
}

// Whether the name is as near to another station, at this point, as it would be to its own.
pub fn Station.is_named_beside(self, other: Point) -> Bool {
  other != @at and @box.is_closer_than(name_gap(@kind) + 1, page.pixel(other))
}

// Whether the thin line runs through another station, at this point.
pub fn Station.leads_through(self, other: Point) -> Bool {
  other != @at and @leader_strikes(page.pixel(other).square(ring_radius))
}

pub fn Station.leader_strikes(self, box: Box) -> Bool {
  @leader is some(end) and box.is_struck_by(page.pixel(@at), end, 1)
}
