// Grows a tumbleweed from an errand's words. A few boughs spiral out from the root until they
// reach the rim, follow it and curl back in. Twigs then sprout from them wherever there's room.
//
// A shoot runs out of room after about five curls. So past that, a higher `curl` has more of the
// boughs and twigs wound into coils, each of which is fitted to the room that it has.

import fnv
import random
import ./grid { Heading, Point }
import ./weed { Weed }

pub type Dial = Int where 0 <= it <= 10, "must be from 0 to 10"

pub data Rules { forking: Dial = 3, curl: Dial = 5, wind: Dial = 4, seed: Int = 0 }

const max_radius = 10
const stray_length = 1  // How far past the rim the wind may tease a twig.
const seedlings = 4
const last_plain_curl = 5  // Up to this `curl`, nothing is coiled.
const longest_side = 3     // Of a coil, in steps.

// No twig is farther than this from its weed's center, up, down or sideways.
pub const max_reach = max_radius + stray_length

// Whether weeds with these centers are near enough that they might touch.
pub fn are_within_reach(one: Point, other: Point) -> Bool {
  gap = one.minus(other)
  max(gap.x.abs(), gap.y.abs()) <= 2 * max_reach
}

// The growing end of a twig.
data Shoot {
  knot: Size,
  heading: Heading,
  hand: Int,        // 1 curls counterclockwise, and -1 clockwise.
  vigor: Int,       // For this many more steps, it sweeps around the center.
  curls_left: Int,  // After that, it makes this many tight bends, and ends.
  reach: Int,       // How far from the center it may go.
  run: Int = 0,     // Steps since the last bend.
}

type Plant { weed: Weed, rules: Rules, rng: random.Rng }

// Returns a weed whose center is the origin. Of a few seedlings, it's the one that tumbles best.
pub fn grow(words: Str, rules: Rules) -> Weed {
  var rng = random.stream(fnv.hash_64(words), rules.seed)
  radius = rng.between(max_radius - 2, max_radius)
  var grown = List<Weed>()
  for _ in 0..seedlings {
    root = Point { x: rng.between(-1, 1), y: rng.between(-1, 1) }
    var plant = Plant { weed: Weed(root, radius), rules, rng: random.new(rng.next()) }
    plant.grow_boughs()
    plant.coil_boughs()
    plant.grow_twigs()
    plant.tease_strays()
    grown.push(plant.weed)
  }

  grown.max_by(weed => roundness(weed)) else panic("there is always a seedling")
}

// Counts the knots near the rim.
fn roundness(weed: Weed) -> Int {
  weed.knots.count(at => is_inside_rim(at, weed.radius) and not is_inside_rim(at, weed.radius - 2))
}

fn Plant.grow_boughs(edit self) {
  first = Heading.east.turned(@rng.below(8))
  spokes: List<Int> = if @rng.chance(0.5) { [0, 4] } else { [0, 3, 5] }
  var boughs = spokes.map(spoke => @shoot(0, first.turned(spoke), 1, @weed.radius * 2))
  forks_wanted = 4 + @rules.forking / 4 + @rng.below(2)
  var forks = spokes.size

  // The boughs take turns, so that each gets a share of the rim.
  while not boughs.is_empty() {
    var growing = List<Shoot>()
    for bough in boughs {
      next = @advance(bough) else continue
      growing.push(next)

      // Where a bough bends, another may peel off on the outside.
      is_due = forks < forks_wanted and @rng.chance(0.6)
      if is_due and next.heading != bough.heading and not @is_beside_fork(bough.knot) {
        branch = @shoot(bough.knot, bough.heading.turned(-1), 1, @weed.radius + @rng.below(6))
        if @advance(branch) is some(started) {
          growing.push(started)
          forks += 1
        }
      }
    }

    boughs = growing
  }
}

fn Plant.coil_boughs(edit self) {
  // Coiling one bough renumbers the others' knots.
  for at in @weed.tips().filter(tip => tip != 0).map(tip => @weed.knots[tip]) {
    if @wants_coil() { @coil(@weed.knot_at(at), 1) }
  }
}

// Offers each knot a twig on either side, including the knots of the twigs that this adds.
fn Plant.grow_twigs(edit self) {
  var knot: Size = 1
  while knot < @weed.knots.size {
    for side in [-1, 1] {
      if @is_beside_fork(knot) or @rng.below(10) >= @rules.forking { continue }
      heading = @heading_at(knot).turned(side)
      twig = @shoot(knot, heading, inward_hand(@weed.knots[knot], heading), @rng.between(2, 7))
      size_before = @weed.knots.size
      @sprout(twig, if @rules.forking < 7 { 3 } else { 2 })
      if @weed.knots.size > size_before and @wants_coil() { @coil(@weed.knots.size - 1, twig.hand) }
    }

    knot += 1
  }
}

// The wind pulls short, straight twigs out past the rim.
fn Plant.tease_strays(edit self) {
  for knot in 1..@weed.knots.size {
    if @is_beside_fork(knot) or @rng.below(100) >= @rules.wind * @rules.wind { continue }
    stray = @shoot(knot, @heading_at(knot).turned(-1), 1, @rng.between(2, 3))
    @sprout(Shoot { ..stray, curls_left: 0, reach: stray.reach + stray_length }, 2)
  }
}

// Each step of `curl` above 5 coils another fifth of the shoots.
fn Plant.wants_coil(edit self) -> Bool {
  @rules.curl > last_plain_curl and @rng.between(last_plain_curl + 1, 10) <= @rules.curl
}

// Winds up the twig that ends at a tip, from whichever of its knots lets it turn the farthest. It's
// left as it is if no coil turns farther.
fn Plant.coil(edit self, tip: Size, hand: Int) {
  twig = @weed.last_twig(tip)
  headings = twig.map(knot => @heading_at(knot))
  fork = @weed.knots[@weed.parents[twig[0]]]
  @weed = @weed.without(twig)
  size_before = @weed.knots.size
  var best = copy headings, knot = @weed.knot_at(fork)
  for step, heading in headings {
    knot = @weed.extend(knot, heading)
    way = headings[..step + 1] + @tightest_coil(@shoot(knot, heading, hand, 0))
    if hand * turning(way) > hand * turning(best) { best = way }
  }

  @weed.cut_back(size_before)
  knot = @weed.knot_at(fork)
  for heading in best { knot = @weed.extend(knot, heading) }
}

// Returns the steps of the coil with the most bends that there's room for, and leaves the weed as
// it was. The coil starts with a bend. It winds inward, so no side is longer than the last but one.
fn Plant.tightest_coil(
  edit self,
  take shoot: Shoot,
  last_but_one: Int = longest_side,
  last: Int = longest_side,
) -> List<Heading> {
  size_before = @weed.knots.size
  shoot.heading = shoot.heading.turned(shoot.hand)
  var best = List<Heading>()
  for side in 1..=last_but_one {
    if not @has_room(shoot, shoot.heading) { break }
    shoot.knot = @weed.extend(shoot.knot, shoot.heading)
    way = List.filled(side, shoot.heading) + @tightest_coil(shoot, last_but_one: last, last: side)
    if best.is_empty() or turning(way).abs() > turning(best).abs() { best = way }
  }

  @weed.cut_back(size_before)
  best
}

// How far these steps turn counterclockwise, in eighths of a circle.
fn turning(way: [Heading]) -> Int {
  var eighths = 0
  for step in 1..way.size {
    eighths += (Int(way[step]) - Int(way[step - 1]) + 4).floor_mod(8) - 4
  }

  eighths
}

fn Plant.heading_at(self, knot: Size) -> Heading {
  grid.heading_between(@weed.knots[@weed.parents[knot]], @weed.knots[knot])
}

// Returns the hand that curls toward the center.
fn inward_hand(at: Point, heading: Heading) -> Int {
  if at.x * heading.dy >= at.y * heading.dx { 1 } else { -1 }
}

fn Plant.is_beside_fork(self, knot: Size) -> Bool {
  neighbors = @weed.neighbors(knot)
  neighbors.size != 2 or neighbors.any(other => @weed.neighbors(other).size > 2)
}

// Grows a shoot to its end, and keeps it unless it's only a stub.
fn Plant.sprout(edit self, take shoot: Shoot, shortest: Int) {
  size_before = @weed.knots.size
  while @advance(shoot) is some(next) { shoot = next }
  if @weed.knots.size - size_before < shortest { @weed.cut_back(size_before) }
}

fn Plant.shoot(self, knot: Size, heading: Heading, hand: Int, vigor: Int) -> Shoot {
  Shoot { knot, heading, hand, vigor, curls_left: @rules.curl, reach: @weed.radius }
}

// Grows a shoot by one step. Returns none if it has ended.
fn Plant.advance(edit self, take shoot: Shoot) -> Shoot? {
  is_curling = shoot.vigor <= 0 and shoot.run >= 2
  if is_curling and shoot.curls_left == 0 { return none }
  is_sweeping = shoot.run >= 2 and points_outward(@weed.knots[shoot.knot], shoot.heading)
  bent = shoot.heading.turned(shoot.hand)
  can_run = @has_room(shoot, shoot.heading)
  wants_bend = is_curling or is_sweeping or not can_run or @is_cornered(shoot)
  if shoot.run > 0 and wants_bend and @has_room(shoot, bent) {
    if is_curling { shoot.curls_left -= 1 }
    shoot.heading = bent
    shoot.run = 0
  } else if not can_run {
    return none
  }

  shoot.knot = @weed.extend(shoot.knot, shoot.heading)
  shoot.run += 1
  shoot.vigor -= 1
  shoot
}

// Whether a heading is within 30 degrees of straight away from the center.
fn points_outward(at: Point, heading: Heading) -> Bool {
  outward = at.x * heading.dx + at.y * heading.dy
  sideways = at.x * heading.dy - at.y * heading.dx
  outward > 0 and outward * outward > 3 * sideways * sideways
}

// Whether one more step straight on would be the shoot's last.
fn Plant.is_cornered(self, shoot: Shoot) -> Bool {
  var ahead = copy self
  next = Shoot { ..shoot, knot: ahead.weed.extend(shoot.knot, shoot.heading) }
  not [0, shoot.hand].any(turn => ahead.has_room(next, shoot.heading.turned(turn)))
}

// The rim is an octagon, which is the nearest that a transit line comes to a circle.
fn is_inside_rim(at: Point, reach: Int) -> Bool {
  max(at.x.abs(), at.y.abs()) <= reach and at.x.abs() + at.y.abs() <= (reach * 10 + 3) / 7
}

// A step has to stay inside the rim, and keep clear of all but the twig that it's part of.
fn Plant.has_room(self, shoot: Shoot, heading: Heading) -> Bool {
  from = @weed.knots[shoot.knot]
  to = from.step(heading)
  if not is_inside_rim(to, shoot.reach) { return false }
  for knot, point in @weed.knots {
    if point.squared_distance(to) > 2 { continue }
    if point == to or @weed.route(knot, shoot.knot).size > 3 { return false }
    middle = grid.doubled_middle(point, @weed.knots[@weed.parents[knot]])
    if middle == grid.doubled_middle(from, to) { return false }
  }

  true
}
