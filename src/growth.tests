test "a weed is a tree of single steps that never touches itself" (words: Text, rules: Rules) {
  weed = grow(words, rules)
  expect Set.of(weed.knots).size == weed.knots.size
  var middles = Set<Point>()
  for knot in 1..weed.knots.size {
    expect weed.parents[knot] < knot
    from = weed.knots[weed.parents[knot]]
    to = weed.knots[knot]
    expect max((from.x - to.x).abs(), (from.y - to.y).abs()) == 1
    middles.add(from.plus(to))
  }

  expect middles.size == weed.knots.size - 1
}

test "a weed forks, and spreads on every side within its reach" (words: Text, rules: Rules) {
  weed = grow(words, rules)
  expect weed.tips().size >= 3
  expect weed.knots.all(at => max(at.x.abs(), at.y.abs()) <= max_reach)
  for side in Heading.all {
    expect weed.knots.any(at => at.x * side.dx + at.y * side.dy >= 3)
  }
}

test "no bend is sharper than 45 degrees" (words: Text, rules: Rules) {
  for stroke in grow(words, rules).strokes() {
    for index in 2..stroke.size {
      before = grid.heading_between(stroke[index - 2], stroke[index - 1])
      after = grid.heading_between(stroke[index - 1], stroke[index])
      expect [-1, 0, 1].any(turn => before.turned(turn) == after)
    }
  }
}

test "the words and the seed choose the weed" {
  weed = grow("post office", Rules {})
  expect weed == grow("post office", Rules {})
  expect weed != grow("dentist", Rules {})
  expect weed != grow("post office", Rules { seed: 1 })
}

fn total(rules: Rules, measure: fn(Weed) -> Int) -> Int {
  var sum = 0
  for number in 0..12 { sum += measure(grow("errand {number}", rules)) }
  sum
}

test "more forking or more wind is shaggier, and more curl makes longer twigs" {
  tips = total(Rules {}, weed => weed.tips().size)
  expect total(Rules { forking: 0 }, weed => weed.tips().size) < tips
  expect total(Rules { forking: 10 }, weed => weed.tips().size) > tips
  expect total(Rules { wind: 0 }, weed => weed.tips().size) < tips
  expect total(Rules { wind: 10 }, weed => weed.tips().size) > tips
  expect total(Rules { curl: 0 }, weed => weed.knots.size / weed.tips().size)
    < total(Rules { curl: 10 }, weed => weed.knots.size / weed.tips().size)
}

fn some_weeds(rules: Rules) -> List<Weed> {
  List.filled_by(12, number => grow("errand {number}", rules))
}

test "no step of any dial is dead" {
  set_time_limit(120s)
  step = each(0..10)
  expect some_weeds(Rules { forking: step }) != some_weeds(Rules { forking: step + 1 })
  expect some_weeds(Rules { wind: step }) != some_weeds(Rules { wind: step + 1 })
  expect some_weeds(Rules { curl: step }) != some_weeds(Rules { curl: step + 1 })
}

test "a curl of 0 to 5 grows the weeds that it always has" {
  var shapes = ""
  for curl in 0..=5 {
    for weed in some_weeds(Rules { curl, forking: 2 * curl, wind: 10 - curl }) {
      shapes.add("{weed.knots} {weed.parents}\n")
    }
  }

  expect fnv.hash_32(shapes) == 1162601174
}
