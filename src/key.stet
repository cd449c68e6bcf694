// The key to the lines, with a service notice for each.

import markup
import ./growth { Dial }
import ./lettering { Block, Style }
import ./marks
import ./network { Network }
import ./page { Pixel }
import ./palette

table weather(wind: Dial) -> Str {
  0     => "The air is still."
  1..=3 => "There is a light breeze."
  4..=6 => "There is a steady breeze."
  7..=8 => "It is blustery."
  else  => "It is blowing a gale."
}

const closed_notice = "Closed to beetles."

const name_style = Style { size: 16, is_bold: true }
const notice_style = Style { size: 14 }
const text_width = 310
const text_left = 50
const entries_top = 84
const gap = 14

data Entry { color: Text, name: Block, notice: Block }

// The entries are in the order that the weeds blew in, and fill one row after another.
pub type Key { entries: List<Entry>, wind: Dial, columns: Int, column_width: Int, row_height: Int }

pub fn Key.new(map: Network, avoided: Set<Size>, width: Int) -> Key {
  var entries = List<Entry>()
  for index, line in map.lines {
    notice = if avoided.has(index) { closed_notice } else { line.notice }
    entries.push(Entry {
      color: line.color(),
      name: name_style.wrapped("{line.name} line", text_width),
      notice: notice_style.wrapped(notice, text_width),
    })
  }

  var column_width = text_left + text_width + gap, row_height = 0
  for entry in entries {
    column_width = max(column_width, text_left + entry.name.width + gap)
    row_height = max(row_height, entry.name.height + entry.notice.height + gap)
  }

  Key {
    entries,
    wind: map.rules.wind,
    columns: max(width / column_width, 1),
    column_width,
    row_height,
  }
}

pub fn Key.width(self) -> Int { @columns * @column_width }

pub fn Key.height(self) -> Int { entries_top + @entries.size.ceil_div(@columns) * @row_height }

pub fn Key.drawn_at(self, corner: Pixel) -> Html {
  var parts = List<Html>()
  for line, entry in @entries {
    x = line % @columns * @column_width
    y = entries_top + line / @columns * @row_height
    parts.push(
      marks.bar(entry.color, Pixel { x, y: y + 11 }, Pixel { x: x + text_left - gap, y: y + 11 })
    )
    parts.push(entry.name.drawn_at(Pixel { x: x + text_left, y }))
    notice = entry.notice.drawn_at(Pixel { x: x + text_left, y: y + entry.name.height })
    parts.push("<g fill='{palette.faint_ink}'>{notice}</g>")
  }

  """
    <g id="notices" transform="translate({corner.x} {corner.y})">
    <text y="36" font-size="22" font-weight="bold">Service notices</text>
    <text y="61" font-size="16" fill="{palette.faint_ink}">{weather(@wind)} The front door is closed until further notice.</text>
    {parts}</g>
    """
}
