// Cleans up typed or pasted text, to leave the words that a reader would see.

import unicode

pub fn visible_words(line: Str) -> List<Text> {
  var words = List<Text>()
  for typed in unicode.split_where(line, is_gap) {
    word = unicode.split_where(typed, is_layout_hint).join("")
    if word.chars.any(is_visible) { words.push(unicode.nfc(word)) }
  }

  words
}

// XML can't hold most control characters, or the last two here, so they count as spaces.
fn is_gap(c: Char) -> Bool {
  c.is_space() or unicode.category(c) == :control or c is '\u{200b}' | '\u{fffe}' | '\u{ffff}'
}

// These hyphenate or reorder text, and are left out. Joiners and tags stay, since they're part of
// the spelling of some scripts and emoji.
fn is_layout_hint(c: Char) -> Bool {
  unicode.category(c) == :format
    and unicode.is_default_ignorable(c)
    and c is not '\u{200c}' | '\u{200d}' | '\u{e0020}'..='\u{e007f}'
}

fn is_visible(c: Char) -> Bool {
  unicode.char_width(c) > 0 and not unicode.is_default_ignorable(c)
}
