// Reads a list of what someone meant to do, with an errand on each line.

import unicode
import ./checklist
import ./place_name
import ./tidying { visible_words }

// `words` seeds the weed, and `place` names its line and its stops.
pub data Errand { words: Text, place: Text }

// An errand's position in the whole list, which `--done` doesn't change. It has a type of its own
// so that it can't be taken for a line's position on the map, though they're equal if nothing is
// done.
pub type ErrandNumber = distinct Int where it >= 0

// Returns the errands that are still to do, in any number of lines.
pub fn read_list(text: Str) -> List<Errand> {
  unicode.split_where(text, ends_line).filter_map(line => read(line))
}

fn ends_line(c: Char) -> Bool { c is '\n' | '\r' | '\u{2028}' | '\u{2029}' }

// Returns none for a heading, a job that's done, or a line with nothing to see but a list's marks.
pub fn read(line: Str) -> Errand? {
  tidied = visible_words(line).join(" ")
  words = visible_words(try checklist.still_to_do(tidied))
  if words.is_empty() { return none }
  Errand { words: unicode.name_key(words.join(" ")), place: place_name.of(words) }
}
