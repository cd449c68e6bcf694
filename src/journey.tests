import ./samples { twig }

fn point(x: Int, y: Int) -> Point { Point { x, y } }

// A level line, with an upright one that crosses it at (1, 1).
fn traces(legs: [Leg]) -> Bool {
  weeds = [twig(0, 1, [:east, :east]), twig(1, 0, [:north, :north])]
  Journey { legs }.is_traceable(point(0, 1), weeds, interchanges.find(weeds))
}

const along = Leg { line: 0, points: [point(0, 1), point(1, 1)] }
const upward = Leg { line: 1, points: [point(1, 1), point(1, 2)] }

expect traces([along, upward])

test "a journey that a finger couldn't trace is rejected" {
  expect not traces([upward])  // It doesn't start at the doormat.
  expect not traces([Leg { line: 0, points: [point(0, 1), point(2, 1)] }])  // It skips a knot.
  expect not traces([along, Leg { ..upward, line: 0 }])  // It names the wrong line.
  expect not traces([along, Leg { ..upward, line: 2 }])  // There's no such line.
  expect not traces([along, Leg { line: 1, points: [point(1, 0), point(1, 1)] }])  // It jumps.
  expect not traces([along, Leg { line: 0, points: [point(1, 1), point(2, 1)] }])  // No change.
}
