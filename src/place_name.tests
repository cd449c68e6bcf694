import ./errands { read }

expect read("go to the post office")?.place == "Post Office"
expect read("- call the dentist")?.place == "Call Dentist"
expect read("write to the council about the bins")?.place == "Write to Council"
expect read("renew TV licence")?.place == "Renew TV Licence"
expect read("go to")?.place == "Go To"
expect read("log on to")?.place == "Log on To"
expect read("switch the dishwasher on")?.place == "Switch Dishwasher On"  // It just fits.
expect read("switch the dishwashers on")?.place == "Switch Dishwashers"
expect read("write to council on a")?.place == "Write to Council"
expect read("épicerie")?.place == "Épicerie"
expect read("supercalifragilisticexpialidocious")?.place == "Supercalifragilisti…"

test "a place name is never blank or too long" (line: Text) {
  if read(line) is some(errand) {
    expect 1 <= unicode.grapheme_count(errand.place) <= longest_place
  }
}

// Each kind of word, as it's typed, as it's shown inside a name and as it's shown at either end.
table Word        | typed: Str          | inside: Str? | at_end: Str | is_opener: Bool {
  opener          | "pop"               | "Pop"        | "Pop"       | true
  opening_article | "a"                 | none         | "A"         | true
  article         | "my"                | none         | "My"        | false
  opening_joiner  | "in"                | "in"         | "In"        | true
  joiner          | "on"                | "on"         | "On"        | false
  loud_joiner     | "FOR"               | "for"        | "FOR"       | false
  short           | "x"                 | "X"          | "X"         | false
  accented        | "e\u{301}te\u{301}" | "Été"        | "Été"       | false
  long            | "library"           | "Library"    | "Library"   | false
}

type Words = List<Word> where 1 <= it.size <= 8

test "a name ends with its errand's last word if it fits, and never trails off" (words: Words) {
  name = read(words.map(word => word.typed).join(" "))?.place else panic("it has words")
  first = words.find_where(word => not word.is_opener) else 0
  var shown = List<Str>()
  for index in first..words.size {
    word = words[index]
    if index == first or index == words.size - 1 {
      shown.push(word.at_end)
    } else if word.inside is some(text) {
      shown.push(text)
    }
  }

  whole = unicode.lower(shown.join(" "))
  if whole.char_count() <= 20 {
    expect unicode.lower(name) == whole
    expect name.words().list()[1..] == shown[1..]
  } else {
    expect whole.starts_with("{unicode.lower(name)} ") and name.char_count() <= 20
    expect not [" in", " on", " for"].any(joiner => unicode.lower(name).ends_with(joiner))
  }
}
