// Finds the place name in an errand, as "Post Office" is in "go to the post office".

import unicode

const longest_place = 20  // In characters. A longer name wouldn't fit among the twigs.

// Words that get an errand going, but aren't the name of anywhere.
const openers: List<Text> = [
  "a", "an", "at", "by", "go", "i", "in", "into", "must", "need", "nip", "pop", "really",
  "remember", "round", "should", "the", "to", "visit",
]

// Words that are left out, unless they begin the name or end the errand.
const articles: List<Text> = ["a", "an", "my", "some", "that", "the"]

// Words that stay in lower case inside a name, and that a shortened name can't end with.
const joiners: List<Text> = ["about", "and", "at", "for", "from", "in", "of", "on", "to", "with"]

// A name is its errand without openers or articles. If that all fits, it ends with the errand's
// last word, whatever that is. Otherwise it's cut short.
pub fn of(words: [Text]) -> Text {
  start = words.find_where(word => not is_among(openers, word)) else 0
  first = shortened(words[start])
  if start == words.size - 1 { return title([first]) }

  last = words[words.size - 1]
  (kept, has_them_all) = as_many_as_fit(first, words[start + 1..words.size - 1])
  if has_them_all and has_room(kept, last) {
    "{title(kept)} {capitalized(last)}"
  } else {
    title(without_trailing_joiners(kept))
  }
}

// Returns the first word and those that fit after it, apart from articles, and whether all did fit.
fn as_many_as_fit(first: Str, others: [Text]) -> (List<Text>, Bool) {
  var kept: List<Text> = [first]
  for word in others {
    if is_among(articles, word) { continue }
    if not has_room(kept, word) { return (kept, false) }
    kept.push(word)
  }

  (kept, true)
}

fn has_room(kept: [Text], word: Str) -> Bool {
  unicode.grapheme_count("{kept.join(" ")} {word}") <= longest_place
}

// The first word stays, even if it's a joiner.
fn without_trailing_joiners(words: [Text]) -> [Text] {
  last = words.find_last_where(word => not is_among(joiners, word)) else 0
  words[..last + 1]
}

fn is_among(list: [Text], word: Str) -> Bool { list.has(unicode.lower(word)) }

fn shortened(word: Str) -> Text {
  if unicode.grapheme_count(word) <= longest_place { return word }
  "{unicode.first_graphemes(word, longest_place - 1)}…"
}

fn title(words: [Text]) -> Text { capitalized(words.map(word => title_word(word)).join(" ")) }

fn title_word(word: Str) -> Text {
  if is_among(joiners, word) { unicode.lower(word) } else { capitalized(word) }
}

fn capitalized(text: Str) -> Text {
  var result = ""
  for c in text.chars {
    result.push_char(if result.is_empty() { unicode.title_char(c) } else { c })
  }

  result
}
