const plain = Style { size: 10 }

expect plain.width("Mill") == 15
expect plain.width("Café") == plain.width("Cafe")
expect plain.width("郵便局") == 30
expect plain.width("👨\u{200d}👩\u{200d}👧\u{200d}👦 Picnic") == plain.width("🛒 Picnic")
expect plain.settings("Post Office Eventually").map(block => block.rows.size) == [1, 2, 3]
expect plain.wrapped("Bank If Dry", 35).rows == ["Bank", "If Dry"]

test "an emoji is one square, however many characters it's made of" {
  person = each("👩", "👨", "🧑")
  tone = each("", "🏻", "🏽", "🏿")
  job = each("", "\u{200d}🚀", "\u{200d}⚕\u{fe0f}", "\u{200d}🦰")
  expect plain.width("{person}{tone}{job}") == plain.size
}

test "a symbol that's made into an emoji, or a flag, is one square too" {
  expect plain.width(
    each("❤\u{fe0f}", "✉\u{fe0f}", "1\u{fe0f}\u{20e3}", "🇬🇧", "🏳\u{fe0f}\u{200d}🌈")
  ) == plain.size
}

test "every setting has room for each row" (name: Text) {
  for block in plain.settings(name) { expect block.rows.all(row => plain.width(row) < block.width) }
}

test "a name can't add markup" {
  drawn = plain.wrapped("<b>&", 100).drawn_in(Box { left: 0, top: 0, right: 9, bottom: 9 }, :left)
  expect drawn.xml().contains(">&lt;b&gt;&amp;<")
}
