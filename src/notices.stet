// The key to the lines, with a service notice for each.

import fnv
import markup
import ./growth { Dial }
import ./lettering { Block, Style }
import ./marks
import ./network { Network }
import ./page { Pixel }
import ./palette

const notices: List<Text> = [
  "A good service is being thought about.",
  "Minor delays, while the kettle boils.",
  "Running normally, but not today.",
  "Part suspended. The other part is resting.",
  "Held at a signal, and quite comfortable.",
  "A replacement nap is in operation.",
  "Delayed by an earlier intention.",
  "Planned engineering works are being planned.",
  "Services will resume after this chapter.",
  "Waiting for a member of staff to find a sock.",
  "Diverted via the biscuit tin.",
  "Leaves on the line. Also, the line is leaves.",
  "It will all still be here tomorrow.",
  "Reduced service, owing to a patch of sun.",
  "Please mind the gap between meaning and doing.",
  "Nobody is cross about this line.",
  "Your ticket remains valid indefinitely.",
]

table weather(wind: Dial) -> Str {
  0     => "The air is still."
  1..=3 => "There is a light breeze."
  4..=6 => "There is a steady breeze."
  7..=8 => "It is blustery."
  else  => "It is blowing a gale."
}

const closed_notice = "Closed to beetles."

const name_style = Style { size: 16, is_bold: true }
const notice_style = Style { size: 14 }
const text_width = 310
const text_left = 50
const entries_top = 84
const gap = 14

data Entry { name: Block, notice: Block }

// The entries are in the order that the weeds blew in, and fill one row after another.
pub type Key { entries: List<Entry>, wind: Dial, columns: Int, column_width: Int, row_height: Int }

pub fn Key.new(map: Network, avoided: Set<Size>, width: Int) -> Key {
  var entries = List<Entry>()
  for line, usual in chosen_notices(map.line_names) {
    notice = if avoided.has(line) { closed_notice } else { usual }
    entries.push(Entry {
      name: name_style.wrapped("{map.line_names[line]} line", text_width),
      notice: notice_style.wrapped(notice, text_width),
    })
  }

  var column_width = text_left + text_width + gap, row_height = 0
  for entry in entries {
    column_width = max(column_width, text_left + entry.name.width + gap)
    row_height = max(row_height, entry.name.height + entry.notice.height + gap)
  }

  Key {
    entries,
    wind: map.rules.wind,
    columns: max(width / column_width, 1),
    column_width,
    row_height,
  }
}

// A line's name chooses its notice, but none is repeated until all have been used.
fn chosen_notices(line_names: [Text]) -> List<Text> {
  var unused = List<Text>(), chosen = List<Text>()
  for name in line_names {
    if unused.is_empty() { unused = notices }
    chosen.push(unused.remove(Int(fnv.hash_32(name)) % unused.size))
  }

  chosen
}

expect Set.of(chosen_notices(List.filled(notices.size, "Bank"))).size == notices.size

pub fn Key.width(self) -> Int { @columns * @column_width }

pub fn Key.height(self) -> Int { entries_top + @entries.size.ceil_div(@columns) * @row_height }

pub fn Key.drawn_at(self, corner: Pixel) -> Html {
  var parts = List<Html>()
  for line, entry in @entries {
    x = line % @columns * @column_width
    y = entries_top + line / @columns * @row_height
    parts.push(marks.bar(line, Pixel { x, y: y + 11 }, Pixel { x: x + text_left - gap, y: y + 11 }))
    parts.push(entry.name.drawn_at(Pixel { x: x + text_left, y }))
    notice = entry.notice.drawn_at(Pixel { x: x + text_left, y: y + entry.name.height })
    parts.push("<g fill='{palette.faint_ink}'>{notice}</g>")
  }

  """
    <g id="notices" transform="translate({corner.x} {corner.y})">
    <text y="36" font-size="22" font-weight="bold">Service notices</text>
    <text y="61" font-size="16" fill="{palette.faint_ink}">{weather(@wind)} The front door is closed until further notice.</text>
    {parts}</g>
    """
}
