// The house's outline on the lattice. The ground is y = 0, and the door is in the wall at x = 0,
// which faces into the wind.

import ./grid { Point }

pub const width = 14
pub const wall_height = 13
pub const door_height = 11  // No weed on the ground has its center higher than this.

// The roof's two slopes are at 45 degrees. Returns none beside the house.
pub fn roof_height(x: Int) -> Int? {
  if -width <= x <= 0 { wall_height + min(-x, x + width) } else { none }
}

pub fn is_roof(at: Point) -> Bool { roof_height(at.x) == at.y }

pub fn is_door(at: Point) -> Bool { at.x == 0 and 0 < at.y <= door_height }

// The height below which a point at x is solid.
pub spec fn solid_below(x: Int) -> Int {
  if -width < x < 0 { wall_height + min(-x, x + width) } else { 0 }
}

// Whether a point is under the ground or inside the house. Their surfaces aren't solid.
pub fn is_solid(at: Point) -> Bool {
  claim result == (at.y < solid_below(at.x))

  at.y < 0 or (-width < at.x < 0 and roof_height(at.x) is some(roof) and at.y < roof)
}

expect is_roof(Point { x: -7, y: 20 }) and is_roof(Point { x: 0, y: 13 })
expect is_solid(Point { x: -7, y: 19 }) and is_solid(Point { x: 5, y: -1 })
expect not is_solid(Point { x: -7, y: 20 }) and not is_solid(Point { x: 0, y: 0 })
