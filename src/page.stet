// Positions on the page, in pixels. The foot of the door is at (0, 0), and y grows downward.

import ./grid { Heading, Point }

pub const cell = 24  // Pixels from one lattice point to the next.
pub const line_width = 6

pub data Pixel { x: Int, y: Int }

pub fn pixel(point: Point) -> Pixel { Pixel { x: point.x * cell, y: -point.y * cell } }

// Moves by about this distance.
pub fn Pixel.toward(self, heading: Heading, distance: Int) -> Pixel {
  each_way = if heading.dx != 0 and heading.dy != 0 { distance * 5 / 7 } else { distance }
  Pixel { x: @x + heading.dx * each_way, y: @y - heading.dy * each_way }
}

const bend_length = 12  // How far before a corner its curve begins.

// Returns SVG path data for a run of single steps, with its corners rounded. The curves are tight
// enough that each corner's lattice point is still under the ink.
pub fn rounded_path(points: [Point]) -> Text {
  var path = ""
  for index, point in points {
    at = pixel(point)
    if index == 0 or index == points.size - 1 {
      path.add("{if index == 0 { "M" } else { "L" }}{at.x} {at.y}")
      continue
    }

    back = grid.heading_between(point, points[index - 1])
    ahead = grid.heading_between(point, points[index + 1])
    if ahead == back.turned(4) { continue }
    start = at.toward(back, bend_length)
    end = at.toward(ahead, bend_length)
    path.add("L{start.x} {start.y}Q{at.x} {at.y} {end.x} {end.y}")
  }

  path
}

expect rounded_path([grid.origin, Point { x: 1, y: 0 }, Point { x: 2, y: 0 }, Point { x: 3, y: 1 }])
  == "M0 0L36 0Q48 0 56 -8L72 -24"

pub data Box { left: Int, top: Int, right: Int, bottom: Int }

pub fn Pixel.square(self, radius: Int) -> Box {
  Box { left: @x - radius, top: @y - radius, right: @x + radius, bottom: @y + radius }
}

// Returns the smallest box that holds both.
pub fn Box.joined(self, other: Box) -> Box {
  Box {
    left: min(@left, other.left),
    top: min(@top, other.top),
    right: max(@right, other.right),
    bottom: max(@bottom, other.bottom),
  }
}

// Whether two boxes of text would overlap, or be so close that they'd read as one.
pub fn Box.is_near(self, other: Box) -> Bool {
  @left < other.right + 8
    and other.left < @right + 8
    and @top < other.bottom + 5
    and other.top < @bottom + 5
}

pub fn Box.is_closer_than(self, distance: Int, at: Pixel) -> Bool {
  @squared_distance(at) < distance * distance
}

pub fn Box.squared_distance(self, at: Pixel) -> Int {
  across = max(max(@left - at.x, at.x - @right), 0)
  down = max(max(@top - at.y, at.y - @bottom), 0)
  across * across + down * down
}

// Whether a line comes within a margin of the box. It has to be level, upright or at 45 degrees.
pub fn Box.is_struck_by(self, from: Pixel, to: Pixel, margin: Int) -> Bool {
  left = @left - margin
  top = @top - margin
  right = @right + margin
  bottom = @bottom + margin

  // If they're apart, then it shows along one of the four ways that a line can run.
  spans_meet(from.x, to.x, left, right)
    and spans_meet(from.y, to.y, top, bottom)
    and spans_meet(from.x + from.y, to.x + to.y, left + top, right + bottom)
    and spans_meet(from.x - from.y, to.x - to.y, left - bottom, right - top)
}

fn spans_meet(one_end: Int, other_end: Int, low: Int, high: Int) -> Bool {
  min(one_end, other_end) <= high and max(one_end, other_end) >= low
}

pub fn Pixel.box(self, width: Int, height: Int) -> Box {
  Box { left: @x, top: @y, right: @x + width, bottom: @y + height }
}
