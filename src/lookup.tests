import ./growth { Rules }
import ./network
import ./signing

test "a name matches whatever its case, spacing or invisible characters" {
  typed = each(
    "CAFÉ STRASSE",
    " café \t straße\n",
    "cafe\u{301}\u{a0}straße",
    "caféstraße",
    "ca fé stra ße",
    "ca\u{200b}fé stra\u{ad}ße",
    "\u{feff}café \u{200d} stra\u{200d}ße\u{fe0f}",
  )
  expect meant(typed, ["Café", "Caf\u{200d}é Straße", "Café Straße Tomorrow"]) == 1
}

test "part of a name isn't enough" {
  expect meant(each("", " ", "\u{200d}", "Ban", "Bank line", "Bänk"), ["Bank"]) is none
}

test "spaces choose between names that differ by nothing else" {
  known: List<Text> = ["Hair Cut", "Haircut"]
  expect meant("hair  cut", known) == 0 and meant("haircut", known) == 1
  expect meant("h air cut", known) is none
}

test "every station and every line answers to its own name" (line: Text) {
  list =
    [line[..], line[..], "hair cut", "haircut", "open air"].filter_map(text => errands.read(text))
  map = network.build(list, Rules {})
  signs = signing.sign(map)
  for station in signs.stations { expect station_called(station.name, signs) == station.at }
  for index, known in map.lines {
    expect map.position_of(line_called(known.name, map.lines).errand) == index
  }
}

test "any errand can be finished by its own words" (anything: Text) {
  words = "go to the {anything} before it shuts"
  list = errands.read_list("gym") + [errands.read("1. [ ] {words}") else panic("it has words")]

  // The space before the text stays, since the text may start with an accent.
  respaced = "gotothe {anything}\tbe fore itshuts"
  for typed in [words, " {words.upper_ascii()}\u{200d}", respaced] {
    expect finished([typed], list) == Set.of([ErrandNumber(1)])
  }
}

test "spaces choose between errands' words as they do between names" {
  list = errands.read_list("gym\nget a hair cut\nget a haircut\nring my mum\nring my mum")
  expect finished(["get a haircut"], list) == Set.of([ErrandNumber(2)])
  expect finished(["ringmymum", "ring my mum"], list) == Set.of([ErrandNumber(3)])
  expect finished(["getahaircut"], list) fails :unknown_line(_)
}

test "a name comes first, even if it's spaced differently" {
  expect finished(["pop corn"], errands.read_list("pop corn\npopcorn")) == Set.of([ErrandNumber(1)])
}

test "part of an errand's words isn't enough, and its marks aren't part of them" {
  typed = each("- [ ] call the dentist", "call the", "the dentist", "call a dentist", "")
  expect finished([typed], errands.read_list("gym\n- [ ] call the dentist")) fails :unknown_line(_)
}
