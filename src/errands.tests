expect read("go to the post office")?.place == "Post Office"
expect read("- call the dentist")?.place == "Call Dentist"
expect read("write to the council about the bins")?.place == "Write to Council"
expect read("renew TV licence")?.place == "Renew TV Licence"
expect read("go to")?.place == "Go"
expect read("épicerie")?.place == "Épicerie"
expect read("supercalifragilisticexpialidocious")?.place == "Supercalifragilisti…"
expect read("bank\u{0}\u{ffff}run")?.place == "Bank Run"
expect read(" \t ") is none
expect read("den\u{ad}tist")?.place == "Dentist"  // It has a soft hyphen.
expect read("\u{202e}bank")?.place == "Bank"      // That would turn a whole label around.
expect read("\u{200d}") is none
expect read("\u{f8ff}")?.place == "\u{f8ff}"  // Some fonts have a logo here.

// Case and spacing don't change the weed.
expect read("  Post   OFFICE ")?.words == "post office"
expect read("HAUPTSTRASSE")?.words == read("Hauptstraße")?.words
expect read("+ go to the bank") == read("go to the bank")

test "no letter's case changes the weed" {
  for code in 0..0x2_0000 {
    c = Char.of(u32(code)) else continue

    // The capital of Turkish's dotless i is the same I that's the capital of i.
    if not unicode.is_lower(c) or c == 'ı' { continue }
    expect read(unicode.upper("a{c}"))?.words == read("a{c}")?.words
  }
}

test "the bullets of Markdown, mail and word processors are dropped" {
  bullet = each("-", "*", "+", "•", "◦", "▪", "●", "○", "■", "‣", "⁃", "·", "–", "—")
  expect read("  {bullet}{each(" ", "\t")}go to the bank") == read("go to the bank")
}

test "a place name is never blank or too long" (line: Text) {
  if read(line) is some(errand) {
    expect 1 <= unicode.grapheme_count(errand.place) <= longest_place
  }
}

// Every character that's meant to be invisible.
fn invisibles() -> List<Char> {
  List
    .filled_by(0xe1000, code => u32(code))
    .filter_map(code => Char.of(code))
    .filter(c => unicode.is_default_ignorable(c))
}

fn as_seen(text: Str) -> Text {
  text.chars.filter(c => not unicode.is_default_ignorable(c)).map(c => "{c}").join("")
}

test "what doesn't show is no errand, no word, and no break in a word" {
  for hidden in invisibles() {
    expect read(" {hidden} {hidden}{hidden}") is none
    expect read("{hidden} go to the bank {hidden}") == read("go to the bank")

    // A zero-width space is how Thai and some other scripts part their words.
    seen = if hidden == '\u{200b}' { "Den Tist" } else { "Dentist" }
    expect read("den{hidden}tist").map(errand => as_seen(errand.place)) == seen
  }
}

test "any character that shows is an errand" (c: Char) {
  is_hidden = c.is_space() or unicode.is_default_ignorable(c) or unicode.char_width(c) == 0
  expect (read("{c}") is none) == (is_hidden or c is '\u{fffe}' | '\u{ffff}')
}

test "what joins or varies letters and emoji is kept" {
  word = each(
    "می\u{200c}روم",
    "👩\u{200d}🚀",
    "❤\u{fe0f}",
    "🏴\u{e0067}\u{e0062}\u{e0073}\u{e0063}\u{e0074}\u{e007f}",
  )
  expect read(word)?.place == word
}
