import ./samples { twig }

const level = [Heading.east, :east, :east]

test "a weed is on the floor if it touches the ground or the roof below its center" {
  stalk = twig(0, -1, [:north, :north])
  expect is_on_floor(stalk.moved(Point { x: 5, y: 1 }))
  expect is_on_floor(stalk.moved(Point { x: -7, y: 21 }))
  expect not is_on_floor(stalk.moved(Point { x: 5, y: 2 }))

  // This one touches the eaves, but level with its center.
  expect not is_on_floor(twig(0, 0, level).moved(Point { x: 0, y: 13 }))
}

test "two weeds meet at the knots that they share" {
  twigs = Twigs(twig(0, 1, level))
  expect twigs.meetings(twig(1, 0, [:north, :north])) == [Point { x: 1, y: 1 }]
  expect twigs.meetings(twig(0, 2, level))?.is_empty() == true
}

test "two weeds clash if they meet between knots, on the ground or at neighboring knots" {
  expect Twigs(twig(0, 1, [:north_east])).meetings(twig(0, 2, [:south_east])) is none
  expect Twigs(twig(0, 0, level)).meetings(twig(1, 0, [:north])) is none
  expect Twigs(twig(0, 1, level)).meetings(twig(1, 1, [:north, :south_east])) is none
}
