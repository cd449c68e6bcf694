// The house's outline on the lattice. The ground is y = 0, and the door is in the wall at x = 0,
// which faces into the wind.

import ./grid { Point }

pub const width = 14
pub const wall_height = 13
pub const door_height = 11  // No weed on the ground has its center higher than this.

// The roof's two slopes are at 45 degrees. Returns none beside the house.
pub fn roof_height(x: Int) -> Int? {
  if -width <= x <= 0 { wall_height + min(-x, x + width) } else { none }
}

pub fn is_roof(at: Point) -> Bool { roof_height(at.x) == at.y }

pub fn is_door(at: Point) -> Bool { at.x == 0 and 0 < at.y <= door_height }

// The height below which a point at x is solid.
pub spec fn solid_below(x: Int) -> Int {
  if -width < x < 0 { wall_height + min(-x, x + width) } else { 0 }
}

// Whether a point is under the ground or inside the house. Their surfaces aren't solid.
pub fn is_solid(at: Point) -> Bool {
  claim result == (at.y < solid_below(at.x))

  at.y < 0 or (-width < at.x < 0 and roof_height(at.x) is some(roof) and at.y < roof)
}

// However finely a step is cut, no point of it is under the ground or inside the house.
pub spec fn stays_outside(from: Point, to: Point) -> Bool {
  every parts: Int, gone: Int {
    if 0 <= gone <= parts {
      not is_solid_at_scale(
        grid.along(from.x, to.x, gone, parts),
        grid.along(from.y, to.y, gone, parts),
        parts,
      )
    }
  }
}

spec fn is_solid_at_scale(x: Int, y: Int, scale: Int) -> Bool {
  y < 0 or (-width * scale < x < 0 and y < wall_height * scale + min(-x, x + width * scale))
}

// A step can't cut a corner off the house, so it's enough to look at its ends.
pub proof fn ends_tell_all(from: Point, to: Point) {
  require grid.is_step(from, to), not is_solid(from), not is_solid(to)
  claim stays_outside(from, to)
}

expect is_roof(Point { x: -7, y: 20 }) and is_roof(Point { x: 0, y: 13 })
expect is_solid(Point { x: -7, y: 19 }) and is_solid(Point { x: 5, y: -1 })
expect not is_solid(Point { x: -7, y: 20 }) and not is_solid(Point { x: 0, y: 0 })
