// What the stations are called.

import unicode
import ./errands { ErrandNumber }

pub const doormat = "Doormat"
pub const open_air = "Open Air"

const excuses: List<Text> = [
  "After Lunch", "Next Week", "In Theory", "Someday", "Perhaps", "Parkway", "By Friday", "If Dry",
  "Later On", "In Spring", "(Closed)", "Or Not", "Presently",
]

const distractions: List<Text> = [
  "Dither", "Kettle", "Biscuit", "Slipper", "Sofa", "Dawdle", "Teapot", "Blanket", "Potter",
  "Drizzle", "Crumpet", "Cushion", "Linger", "Snooze", "Toast", "Mull", "Cardigan", "Yawn", "Cocoa",
]

const crossings: List<Text> = ["Cross", "Circus", "Green", "Corner", "Park", "Junction", "End"]

// Every line stops at its errand, then at Tomorrow and Eventually, and then at its own excuses.
pub fn stop(place: Str, errand: ErrandNumber, number: Size) -> Text {
  match number {
    0 => place
    1 => "{place} Tomorrow"
    2 => "{place} Eventually"
    else => "{place} {excuses[(Int(errand) * 3 + number - 3) % excuses.size]}"
  }
}

// The two lists' sizes have no common factor, so every pair is used before one comes up again.
pub fn interchange(number: Size) -> Text {
  "{distractions[number % distractions.size]} {crossings[number % crossings.size]}"
}

// What a reader sees of a name, apart from its case. Two names are the same if this is.
pub fn look(name: Str) -> Text {
  if name.is_ascii() { return name.lower_ascii() }
  unicode.name_key(unicode.split_where(name, unicode.is_default_ignorable).join(""))
}

// Returns the name, or the first variation on it that isn't taken.
pub fn unused(name: Str, is_taken: fn(Str) -> Bool) -> Text {
  if not is_taken(name) { return name }
  if not is_taken("{name} Again") { return "{name} Again" }
  var number = 3
  while is_taken("{name} {number}") { number += 1 }
  "{name} {number}"
}

// Gives each line a different name, which isn't that of either end of the journey.
pub fn lines(places: [Text]) -> List<Text> {
  claim result.size == places.size
  claim every later in 0..result.size {
    every earlier in 0..later { look(result[earlier]) != look(result[later]) }
  }

  var taken = Set<Text>(), found = List<Text>()
  taken.add(look(doormat))
  taken.add(look(open_air))
  for place in places {
    invariant every name in found { taken.has(look(name)) }

    name = unused(place, wanted => taken.has(look(wanted)))
    taken.add(look(name))
    found.push(name)
  }

  found
}

expect lines(["Bank", "Bank", "Bank", "Doormat"])
  == ["Bank", "Bank Again", "Bank 3", "Doormat Again"]

expect stop("Post Office", 0, 2) == "Post Office Eventually"
expect Set.of(List.filled_by(133, number => interchange(number))).size == 133
