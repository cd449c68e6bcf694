import sim

expect read("bank\u{0}\u{ffff}run")?.place == "Bank Run"
expect read(" \t ") is none
expect read("den\u{ad}tist")?.place == "Dentist"  // It has a soft hyphen.
expect read("\u{202e}bank")?.place == "Bank"      // That would turn a whole label around.
expect read("\u{200d}") is none
expect read("\u{f8ff}")?.place == "\u{f8ff}"  // Some fonts have a logo here.

// Case and spacing don't change the weed.
expect read("  Post   OFFICE ")?.words == "post office"
expect read("HAUPTSTRASSE")?.words == read("Hauptstraße")?.words
expect read("+ go to the bank") == read("go to the bank")

test "no letter's case changes the weed" {
  for code in 0..0x2_0000 {
    c = Char.of(u32(code)) else continue

    // The capital of Turkish's dotless i is the same I that's the capital of i.
    if not unicode.is_lower(c) or c == 'ı' { continue }
    expect read(unicode.upper("a{c}"))?.words == read("a{c}")?.words
  }
}

test "the bullets of Markdown, mail and word processors are dropped" {
  bullet = each("-", "*", "+", "•", "◦", "▪", "●", "○", "■", "‣", "⁃", "·", "–", "—")
  expect read("  {bullet}{each(" ", "\t")}go to the bank") == read("go to the bank")
}

// Every character that's meant to be invisible.
fn invisibles() -> List<Char> {
  List
    .filled_by(0xe1000, code => u32(code))
    .filter_map(code => Char.of(code))
    .filter(c => unicode.is_default_ignorable(c))
}

fn as_seen(text: Str) -> Text {
  text.chars.filter(c => not unicode.is_default_ignorable(c)).map(c => "{c}").join("")
}

test "what doesn't show is no errand, no word, and no break in a word" {
  for hidden in invisibles() {
    expect read(" {hidden} {hidden}{hidden}") is none
    expect read("{hidden} go to the bank {hidden}") == read("go to the bank")

    // A zero-width space is how Thai and some other scripts part their words.
    seen = if hidden == '\u{200b}' { "Den Tist" } else { "Dentist" }
    expect read("den{hidden}tist").map(errand => as_seen(errand.place)) == seen
  }
}

test "any character that shows is an errand, unless it's a list's mark" (c: Char) {
  is_hidden = c.is_space() or unicode.is_default_ignorable(c) or unicode.char_width(c) == 0
  is_mark = (close_bullets + other_bullets + ticks + ["☐", "#"]).has("{c}")
  expect (read("{c}") is none) == (is_hidden or is_mark or c is '\u{fffe}' | '\u{ffff}')
}

test "what joins or varies letters and emoji is kept" {
  word = each(
    "می\u{200c}روم",
    "👩\u{200d}🚀",
    "❤\u{fe0f}",
    "🏴\u{e0067}\u{e0062}\u{e0073}\u{e0063}\u{e0074}\u{e007f}",
  )
  expect read(word)?.place == word
}

const spaces: List<Text> = [" ", "\t", "   ", "\u{a0}"]
const close_bullets: List<Text> = ["•", "◦", "▪", "●", "○", "■", "‣", "⁃"]

// Unicode counts the last, a Greek stop, as another way to write "·".
const other_bullets: List<Text> = ["-", "*", "+", "·", "–", "—", "\u{387}"]
const ticks: List<Text> = ["☑", "☒", "✓", "✔", "✅"]

// Each symbol as it is, as plain text and as an emoji.
fn in_every_form(symbols: [Text]) -> List<Text> {
  symbols.flat_map(symbol => ["", "\u{fe0e}", "\u{fe0f}"].map(form => "{symbol}{form}"))
}

fn followed_by(starts: [Text], ends: [Text]) -> List<Text> {
  starts.flat_map(start => ends.map(end => "{start}{end}"))
}

// All that may come before a checkbox: an indent, and then a bullet, a number or neither.
fn item_starts() -> List<Text> {
  numbers = followed_by(["0", "7", "42", "007", "999"], [".", ")"])
  close = followed_by(in_every_form(close_bullets), spaces + [""])
  followed_by(["", "  ", "\t"], close + followed_by(other_bullets + numbers, spaces) + [""])
}

test "however an item is marked, it's the same errand" (anything: Text) {
  plain = "{each("go to the bank", "10 Downing Street", "[urgent] tax", "#1 fan")} {anything}"
  errand = read(plain) else panic("it has words")
  start = sim.one_of(item_starts())
  expect read("{start}{plain}") == errand
  for box in followed_by(in_every_form(["☐"]) + ["[ ]", "[]"], spaces + [""]) {
    expect read("{start}{box}{plain}") == errand
  }
}

test "an item with nothing after its marks is skipped" {
  for line in followed_by(item_starts(), in_every_form(["☐"]) + ["[ ]", "[]", ""]) {
    expect read(line) is none and read(unicode.trim(line)) is none
  }
}

test "a ticked item is skipped, whatever it says" (anything: Text) {
  start = sim.one_of(item_starts())
  for box in followed_by(in_every_form(ticks) + ["[x]", "[X]"], spaces + [""]) {
    expect read("{start}{box}{anything}") is none
  }
}

test "a heading is skipped, whatever it says" (anything: Text) {
  for hashes in followed_by(spaces + [""], ["#", "##", "########"]) {
    expect read(hashes) is none
    for space in spaces { expect read("{hashes}{space}{anything}") is none }
  }
}

fn is_read_whole(line: Str) -> Bool { read(line)?.words == unicode.name_key(line) }

test "no other character is a mark" {
  for code in 0..0x2_0000 {
    c = Char.of(u32(code)) else continue
    if visible_words("{c}").is_empty() { continue }
    needs_no_space = close_bullets.has("{c}") or ticks.has("{c}") or c == '☐'
    expect is_read_whole("{c}milk") == not needs_no_space
    expect is_read_whole("{c} milk") == not (needs_no_space or other_bullets.has("{c}") or c == '#')
    expect is_read_whole("{c}. milk") == not (needs_no_space or c is '0'..='9')
    expect is_read_whole("[{c}] milk") == (c is not 'x' | 'X' | ']')
  }
}

test "no other character ends a line" {
  for code in 0..0x2_0000 {
    c = Char.of(u32(code)) else continue
    expect read_list("bank{c}vet").size == if code is 0x0a | 0x0d | 0x2028 | 0x2029 { 2 } else { 1 }
  }
}

const near_misses: List<Text> = [
  "1000. milk",
  "1.milk",
  "1)milk",
  "1.) milk",
  "1.2. milk",
  "(1) milk",
  "+1. milk",
  "12",
  ") milk",
  "-- milk",
  "-[ ] milk",
  "1.[x] milk",
  "[ x] milk",
  "[xx] milk",
  "[x milk",
  "[ milk",
  "##milk",
  "*\u{fe0f}\u{20e3} milk",
  "#\u{fe0f}\u{20e3} milk",
  "milk [x]",
  "milk ✓",
  "milk # eggs",
]

test "what's nearly a mark, or isn't at the start, is part of the errand" {
  expect is_read_whole(each(near_misses))
}

test "only one bullet or number is dropped, and then only one checkbox" {
  rest = each("- milk", "•milk", "1. milk", "# milk", "-")
  expect read("{each("- ", "•", "1. ", "[ ] ", "- ☐")}{rest}")?.words == rest
  expect read("- [ ] [ ] milk")?.words == "[ ] milk"
  expect read("☐[x] milk")?.words == "[x] milk"
}
