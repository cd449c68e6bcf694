import ./grid { Point }
import ./growth { Rules }
import ./house
import ./samples { Count, heap_of }

// The rules of a heap, from NOTES.md. It owes nothing to `footing.of_each` or to `heap.checked`.
fn is_sound(weeds: [Weed]) -> Bool { is_sound_so_far(weeds) and is_in_one_piece(weeds) }

// The rules that no later weed could mend.
fn is_sound_so_far(weeds: [Weed]) -> Bool {
  var seen = Set<Point>(), rings = List<Point>()
  for weed in weeds {
    low = weed.knots.filter(at => at.y < weed.center.y)
    if not low.any(at => at.y == 0 or house.is_roof(at) or seen.has(at)) { return false }
    rings.append(weed.knots.filter(at => seen.has(at)))
    seen.extend(weed.knots)
  }

  middles = weeds.flat_map(weed => weed.middles())
  weeds[0].knots.any(at => house.is_door(at))
    and weeds[0].knots.any(at => at.y == 0)
    and Set.of(middles).size == middles.size
    and rings.all(at => at.y > 0 and rings.count(other => other.squared_distance(at) <= 2) == 1)
}

fn is_in_one_piece(weeds: [Weed]) -> Bool {
  var reached = Set.of(weeds[0].knots)
  for _ in weeds {
    for weed in weeds {
      if weed.knots.any(at => reached.has(at)) { reached.extend(weed.knots) }
    }
  }

  weeds.all(weed => reached.has(weed.knots[0]))
}

// Returns each group of moved weeds that could go back together, by trying them all.
fn groups_that_could_stay(weeds: [Weed], left: [Weed]) -> List<List<Size>> {
  var groups: List<List<Size>> = [[]]
  for index, home in left {
    if weeds[index] != home { groups = groups + groups.map(group => group + [index]) }
    groups.retain(group => is_sound_so_far(with_group_back(weeds[..index + 1], left, group)))
  }

  groups.filter(group => not group.is_empty() and is_sound(with_group_back(weeds, left, group)))
}

fn with_group_back(weeds: [Weed], left: [Weed], group: [Size]) -> List<Weed> {
  List.filled_by(weeds.size, index => if group.has(index) { left[index] } else { weeds[index] })
}

fn centered(weed: Weed) -> Weed { weed.moved(grid.origin.minus(weed.center)) }

// Returns the weeds that moved.
fn check_moves(left: [Weed], wind: Dial) -> List<Size> {
  weeds = resettle(left, wind).weeds
  expect weeds.size == left.size and is_sound(weeds)
  var moved = List<Size>()
  for index, home in left {
    if weeds[index] == home { continue }
    expect centered(home).tumbles().has(centered(weeds[index]))
    moved.push(index)
  }

  expect groups_that_could_stay(weeds, left) == []
  expect moved.is_empty() == is_sound(left)
  moved
}

// Each bit of `gone` stands for one weed.
fn thinned(weeds: [Weed], gone: u32) -> List<Weed> {
  var left = List<Weed>()
  for index, weed in weeds {
    if (gone >> index) & 1 == 0 { left.push(weed) }
  }

  left
}

test "what's left is a heap, and no weeds that moved could be put back" (
  count: Count,
  rules: Rules,
  gone: u16,
) {
  left = thinned(heap_of(count, rules).weeds, gone)
  if not left.is_empty() { _ = check_moves(left, rules.wind) }
}

// Few real moves leave a group that could have stayed, but piling the weeds up afresh often does.
test "wherever the weeds were moved to, every group that can go back does" (
  count: Count,
  rules: Rules,
  gone: u16,
  other_wind: Dial,
) {
  left = thinned(heap_of(count, rules).weeds, gone)
  if left.is_empty() { return }
  moved = settling.pile_up(left.map(weed => centered(weed)), other_wind).weeds
  var weeds = copy moved
  putting_back.put_back(edit weeds, left)
  expect is_sound(weeds) and groups_that_could_stay(weeds, left) == []
  for index, weed in weeds { expect weed == left[index] or weed == moved[index] }
}

test "whichever weed of twenty goes, most of the others stay" {
  set_time_limit(120s)
  rules = Rules { wind: each(0, 4, 10) }
  weeds = heap_of(20, rules).weeds
  for gone in 0..weeds.size {
    expect check_moves(weeds[..gone] + weeds[gone + 1..], rules.wind).size < 10
  }
}

test "no weeds of thirty move without need" (rules: Rules, gone: u32, also_gone: u32) {
  set_time_limit(120s)
  left = thinned(heap_of(30, rules).weeds, gone & also_gone)
  if not left.is_empty() { _ = check_moves(left, rules.wind) }
}

test "the top of a heap comes down when all that's under it goes" {
  rules = Rules { wind: each(0, 10), forking: each(0, 10) }
  expect check_moves(heap_of(20, rules).weeds[12..], rules.wind).has(0)
}

// Bank once leapt onto Call Dentist's shoulder, to hold Buy Milk out over nothing.
test "a weed doesn't climb to a perch just to save another from moving" {
  list = ["go to the post office", "call the dentist", "bank", "buy milk", "dry cleaning"]
  rules = Rules {}
  whole = settling.pile_up(list.map(words => growth.grow(words, rules)), rules.wind)
  expect resettle(whole.weeds[1..], rules.wind).weeds[1].knots.any(at => at.y == 0)
}

// Returns the errands whose weeds move.
fn moved_by_finishing(list: Str, done: [Str]) -> List<Text> {
  rules = Rules {}
  jobs = list.words().list()
  whole = settling.pile_up(jobs.map(words => growth.grow(words, rules)), rules.wind).weeds
  kept = List.filled_by(jobs.size, number => number).filter(number => not done.has(jobs[number]))
  check_moves(kept.map(number => whole[number]), rules.wind).map(index => "{jobs[kept[index]]}")
}

test "two weeds that can only stay together both stay" {
  expect moved_by_finishing("hedge passport gym laundry optician tyres library", ["hedge"])
    == ["passport", "optician"]
}

test "five weeds that can only stay together all stay" {
  list = "stamps windows piano florist boiler plumber ironing laundry optician dentist tax"
    + " passport lawn tyres haircut recycling"
  expect moved_by_finishing(list, ["stamps", "ironing"]) == ["windows", "plumber"]
}

// Cobbler and School could go back together, if Florist didn't.
test "a weed that can go back alone does, before a group with an earlier weed" {
  list = "plumber bread bank stamps cobbler florist hedge school"
  expect moved_by_finishing(list, ["plumber", "bread"]) == ["bank", "cobbler", "school"]
}
