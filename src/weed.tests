// A letter Y, with its root at the bottom.
const forked = Weed {
  center: grid.origin,
  radius: 2,
  knots: [Point { x: 0, y: -1 }, grid.origin, Point { x: -1, y: 1 }, Point { x: 1, y: 1 }],
  parents: [0, 0, 1, 1],
}

expect forked.route(2, 3) == [2, 1, 3]
expect forked.route(3, 0) == [3, 1, 0]
expect forked.route(1, 1) == [1]
expect forked.neighbors(1) == [0, 2, 3]
expect forked.tips() == [0, 2, 3]
expect forked.last_twig(2) == [2] and forked.without([2]).last_twig(2) == [1, 2]
expect forked.without([2]).knots == [forked.knots[0], forked.knots[1], forked.knots[3]]
expect forked.strokes().map(stroke => stroke.size) == [3, 3]
expect Set.of(forked.tumbles().map(tumble => tumble.knots)).size == 8
expect forked.moved(Point { x: 3, y: 4 }).knots[0] == Point { x: 3, y: 3 }
