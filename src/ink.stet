// Where the page already has something drawn, so that a name can keep clear of it.

import ./grid { Point }
import ./page { Box, Pixel }
import ./scenery
import ./weed { Weed }

const dots_per_step = 4
const dot_spacing = page.cell / dots_per_step
const clearance = 6         // From the middle of a line to the edge of a name.
const badge_clearance = 13  // From the middle of a numbered ring, whose edge is 11.25 away.

// The lines and the stations' marks, as dots on a fine grid. The numbered rings are too large to
// be rounded to that.
pub type Ink { dots: Set<Dot>, badges: List<Pixel> = [] }

data Dot { x: Int, y: Int }

pub fn Ink.new(weeds: [Weed]) -> Ink {
  var ink = Ink { dots: Set() }
  for weed in weeds {
    for knot, at in weed.knots {
      ink.add_line(page.pixel(at), page.pixel(weed.knots[weed.parents[knot]]))
    }
  }

  ink
}

pub fn Ink.add_line(edit self, from: Pixel, to: Pixel) {
  steps = max((to.x - from.x).abs(), (to.y - from.y).abs()).ceil_div(dot_spacing)
  if steps == 0 { return }
  for step in 0..=steps {
    x = nearest_dot(from.x + (to.x - from.x) * step / steps)
    y = nearest_dot(from.y + (to.y - from.y) * step / steps)
    @dots.add(Dot { x, y })
  }
}

// Adds a station's ring.
pub fn Ink.add_ring(edit self, at: Point) {
  center = page.pixel(at)
  for heading in [grid.Heading.east, :north, :west, :south] {
    @add_line(center, center.toward(heading, dot_spacing))
  }
}

pub fn Ink.add_badge(edit self, at: Point) { @badges.push(page.pixel(at)) }

// Any box that's wholly above this is clear.
pub spec fn skyline(ink: Ink) -> Int {
  claim result <= scenery.house_box.top - page.cell
  claim every dot in ink.dots { result <= dot.y * dot_spacing - page.cell }
  claim every badge in ink.badges { result <= badge.y - page.cell }

  highest_dot = (ink.dots.keys().map(dot => dot.y).min() else 0) * dot_spacing
  highest_badge = ink.badges.map(badge => badge.y).min() else 0
  min(scenery.house_box.top, min(highest_dot, highest_badge)) - page.cell
}

// Whether a box is above the ground, and clear of the house, every dot and every numbered ring.
pub fn Ink.is_clear(self, box: Box) -> Bool {
  claim if box.bottom < skyline(self) { result }

  if box.bottom > 0 or box.is_near(scenery.house_box) { return false }
  for x in first_dot(box.left)..=last_dot(box.right) {
    for y in first_dot(box.top)..=last_dot(box.bottom) {
      if @dots.has(Dot { x, y }) { return false }
    }
  }

  not @badges.any(badge => box.is_closer_than(badge_clearance, badge))
}

fn first_dot(edge: Int) -> Int { (edge - clearance).floor_div(dot_spacing) + 1 }

fn last_dot(edge: Int) -> Int { (edge + clearance - 1).floor_div(dot_spacing) }

fn nearest_dot(pixels: Int) -> Int { (pixels + dot_spacing / 2).floor_div(dot_spacing) }

test "a box is clear once it's the clearance away from a line" {
  var ink = Ink([])
  ink.add_line(Pixel { x: 48, y: -96 }, Pixel { x: 48, y: -48 })
  expect ink.is_clear(Box { left: 54, top: -80, right: 90, bottom: -70 })
  expect not ink.is_clear(Box { left: 53, top: -80, right: 90, bottom: -70 })
  expect not ink.is_clear(Box { left: 54, top: -5, right: 90, bottom: 5 })
}
