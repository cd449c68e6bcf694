// Measures and sets text. An SVG can't know its reader's fonts, so each row is told how wide to be,
// and each block is clipped to its box.

import markup
import unicode
import ./page { Box, Pixel }

pub data Style { size: Int, is_bold: Bool = false }

pub type Align = left | center | right

// Rows of text, and the room that they need.
pub data Block { rows: List<Text>, style: Style, width: Size, height: Size }

// Helvetica's widths from space to tilde, in thousandths of the font size.
const ascii_widths: List<Int> = [
  278, 278, 355, 556, 556, 889, 667, 191, 333, 333, 389, 584, 278, 333, 278, 278,
  556, 556, 556, 556, 556, 556, 556, 556, 556, 556, 278, 278, 584, 584, 584, 556,
  1015, 667, 667, 722, 722, 667, 611, 778, 722, 278, 500, 667, 556, 833, 722, 778,
  667, 778, 722, 667, 611, 722, 667, 944, 667, 667, 611, 278, 278, 278, 469, 556,
  333, 556, 556, 500, 556, 556, 278, 556, 556, 222, 222, 500, 222, 833, 556, 556,
  556, 556, 333, 500, 278, 556, 500, 722, 500, 500, 500, 334, 260, 334, 584,
]

// A glyph is what a reader takes for one character, such as an emoji or a letter with its accents.
fn glyph_width(glyph: Str) -> Int {
  match unicode.display_width(glyph) {
    1 if glyph[0] is ' '..='~' => ascii_widths[Int(glyph[0]) - 32]
    1 => 600
    columns => 500 * columns
  }
}

pub fn Style.width(self, text: Str) -> Int {
  var total = 0
  for glyph in unicode.graphemes(unicode.nfd(text)) { total += glyph_width(glyph) }
  (total * @size * if @is_bold { 107 } else { 100 }).ceil_div(100_000)
}

fn Style.row_height(self) -> Int { @size + 2 }

// A row never ends with one of these, so that a name isn't broken as "Bank If / Dry".
const clinging_words: List<Text> = ["After", "By", "If", "In", "Later", "Next", "Open", "Or"]

fn phrases(text: Str) -> List<Text> {
  var found = List<Text>()
  for word in text.words() {
    if edit found.last() is some(last) and clinging_words.has(last) {
      last.add(" {word}")
    } else {
      found.push(word)
    }
  }

  found
}

// Breaks the text at spaces, to fit the width if it can.
pub fn Style.wrapped(self, text: Str, max_width: Int) -> Block {
  var rows = List<Text>()
  for phrase in phrases(text) {
    if edit rows.last() is some(row) and @width("{row} {phrase}") <= max_width {
      row.add(" {phrase}")
    } else {
      rows.push(phrase)
    }
  }

  widest = rows.map(row => @width(row)).max() else 0
  Block { rows, style: self, width: widest + 2, height: rows.size * @row_height() + 2 }
}

// Returns the ways to set a name in one, two or three rows, widest first.
pub fn Style.settings(self, name: Str) -> List<Block> {
  claim not result.is_empty()

  full = @width(name)
  var found = [100, 70, 55, 40].map(percent => @wrapped(name, full * percent / 100))
  found.dedup()
  found[..1] + found[1..].filter(block => block.rows.size <= 3)
}

pub fn Block.drawn_in(self, box: Box, align: Align) -> Html {
  var rows = List<Html>()
  for index, row in @rows {
    width = @style.width(row)
    x = match align {
      :left => 1
      :center => (@width - width) / 2
      :right => @width - width - 1
    }

    y = index * @style.row_height() + @style.size
    rows.push(
      "<text x='{x}' y='{y}' textLength='{width}' lengthAdjust='spacingAndGlyphs'>{row}</text>"
    )
  }

  weight = if @style.is_bold { "bold" } else { "normal" }
  """
    <svg x="{box.left}" y="{box.top}" width="{box.right - box.left}" height="{box.bottom - box.top}" font-size="{@style.size}" font-weight="{weight}">{rows}</svg>

    """
}

pub fn Block.drawn_at(self, top_left: Pixel) -> Html {
  @drawn_in(top_left.box(@width, @height), :left)
}
