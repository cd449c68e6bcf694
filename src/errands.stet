// Reads what someone meant to do, and finds the place name in it.

import unicode
import ./checklist

// `words` seeds the weed, and `place` names its line and its stops.
pub data Errand { words: Text, place: Text }

// An errand's position in the whole list, which `--done` doesn't change. It has a type of its own
// so that it can't be taken for a line's position on the map, though they're equal if nothing is
// done.
pub type ErrandNumber = distinct Int where it >= 0

const longest_place = 20  // In characters. A longer name wouldn't fit among the twigs.

// Words that get an errand going, but aren't the name of anywhere.
const openers: List<Text> = [
  "a", "an", "at", "by", "go", "i", "in", "into", "must", "need", "nip", "pop", "really",
  "remember", "round", "should", "the", "to", "visit",
]

// Words that are left out, unless they begin the name or end the errand.
const articles: List<Text> = ["a", "an", "my", "some", "that", "the"]

// Words that stay in lower case inside a name, and that a shortened name can't end with.
const joiners: List<Text> = ["about", "and", "at", "for", "from", "in", "of", "on", "to", "with"]

// Returns the errands that are still to do, in any number of lines.
pub fn read_list(text: Str) -> List<Errand> {
  unicode.split_where(text, ends_line).filter_map(line => read(line))
}

fn ends_line(c: Char) -> Bool { c is '\n' | '\r' | '\u{2028}' | '\u{2029}' }

// Returns none for a heading, a job that's done, or a line with nothing to see but a list's marks.
pub fn read(line: Str) -> Errand? {
  tidied = visible_words(line).join(" ")
  words = visible_words(try checklist.still_to_do(tidied))
  if words.is_empty() { return none }
  Errand { words: unicode.name_key(words.join(" ")), place: place_name(words) }
}

pub fn visible_words(line: Str) -> List<Text> {
  var words = List<Text>()
  for typed in unicode.split_where(line, is_gap) {
    word = unicode.split_where(typed, is_layout_hint).join("")
    if word.chars.any(is_visible) { words.push(unicode.nfc(word)) }
  }

  words
}

// XML can't hold most control characters, or the last two here, so they count as spaces.
fn is_gap(c: Char) -> Bool {
  c.is_space() or unicode.category(c) == :control or c is '\u{200b}' | '\u{fffe}' | '\u{ffff}'
}

// These hyphenate or reorder text, and are left out. Joiners and tags stay, since they're part of
// the spelling of some scripts and emoji.
fn is_layout_hint(c: Char) -> Bool {
  unicode.category(c) == :format
    and unicode.is_default_ignorable(c)
    and c is not '\u{200c}' | '\u{200d}' | '\u{e0020}'..='\u{e007f}'
}

fn is_visible(c: Char) -> Bool {
  unicode.char_width(c) > 0 and not unicode.is_default_ignorable(c)
}

fn place_name(words: [Text]) -> Text {
  start = words.find_where(word => not is_among(openers, word)) else 0
  var kept: List<Text> = [shortened(words[start])]
  for index in start + 1..words.size {
    word = words[index]
    is_last = index == words.size - 1
    if is_among(articles, word) and not is_last { continue }
    if unicode.grapheme_count("{kept.join(" ")} {word}") > longest_place { break }
    if is_last { return "{title(kept)} {capitalized(word)}" }
    kept.push(word)
  }

  while kept.size > 1 and is_among(joiners, kept[kept.size - 1]) { _ = kept.pop() }
  title(kept)
}

fn is_among(list: [Text], word: Str) -> Bool { list.has(unicode.lower(word)) }

fn shortened(word: Str) -> Text {
  if unicode.grapheme_count(word) <= longest_place { return word }
  "{unicode.first_graphemes(word, longest_place - 1)}…"
}

fn title(words: [Text]) -> Text { capitalized(words.map(word => title_word(word)).join(" ")) }

fn title_word(word: Str) -> Text {
  if is_among(joiners, word) { unicode.lower(word) } else { capitalized(word) }
}

fn capitalized(text: Str) -> Text {
  var result = ""
  for c in text.chars {
    result.push_char(if result.is_empty() { unicode.title_char(c) } else { c })
  }

  result
}
