// The card in the corner, which tells the beetle how to get out.

import markup
import ./board { Board }
import ./lettering { Block, Style }
import ./marks
import ./names
import ./network { Network }
import ./page { Pixel }
import ./palette

const step_style = Style { size: 16 }
const text_width = 390
const text_left = 62
const steps_top = 92
const step_gap = 17
const beetle_width = 150

// There's a step for each leg of the journey, and one for arriving.
pub type Card { summary: Text, steps: List<Block>, lines: List<Size> }

pub fn Card.new(map: Network, signs: Board) -> Card {
  Card {
    summary: "{names.doormat} to {names.open_air}, {changes_in_words(map.scenic.changes().size)}",
    steps: steps(map, signs).map(step => step_style.wrapped(step, text_width)),
    lines: map.scenic.legs.map(leg => leg.line),
  }
}

table changes_in_words(count: Int) -> Text {
  0    => "with no changes"
  1    => "with one change"
  2    => "with two changes"
  3    => "with three changes"
  else => "with {count} changes"
}

fn steps(map: Network, signs: Board) -> List<Text> {
  var found = List<Text>()
  for index, leg in map.scenic.legs {
    station = signs.name_at(leg.start())
    line = map.line_names[leg.line]
    found.push(
      if index == 0 {
        "From {station}, take the {line} line."
      } else {
        "At {station}, change to the {line} line."
      }
    )
  }

  // A beetle takes a minute to walk from one lattice point to the next.
  minutes = map.scenic.legs.sum(leg => leg.points.size - 1)
  found.push(
    "Alight at {names.open_air}. Allow {minutes.with_noun("minute", "minutes")}, on six legs."
  )
  found
}

pub fn Card.width(self) -> Int {
  text_left + max(text_width, @steps.map(step => step.width).max() else 0) + beetle_width
}

pub fn Card.height(self) -> Int { max(@step_top(@steps.size) + 8, 230) }

fn Card.step_top(self, index: Size) -> Int {
  steps_top + @steps[..index].sum(step => step.height + step_gap)
}

pub fn Card.drawn_at(self, corner: Pixel) -> Html {
  stops = List.filled_by(@steps.size, index => Pixel { x: 38, y: @step_top(index) + 10 })
  var parts = List<Html>()
  for index, line in @lines { parts.push(marks.bar(line, stops[index], stops[index + 1])) }
  for index, step in @steps {
    is_change = 0 < index < @lines.size
    parts.push(
      if is_change { marks.badge(stops[index], index) } else { marks.journey_end(stops[index]) }
    )
    parts.push(step.drawn_at(Pixel { x: text_left, y: @step_top(index) }))
  }

  """
    <g id="directions" transform="translate({corner.x} {corner.y})">
    <rect width="{@width()}" height="{@height()}" rx="14" fill="#fffefa" stroke="{palette.ink}" stroke-width="2"/>
    <text x="26" y="42" font-size="22" font-weight="bold">Directions for a beetle</text>
    <text x="26" y="67" font-size="16" fill="{palette.faint_ink}">{@summary}</text>
    {parts}{beetle(Pixel { x: @width() - beetle_width / 2 - 8, y: @height() / 2 + 8 })}
    </g>
    """
}

// Even its legs keep to the bends of a transit line.
fn beetle(at: Pixel) -> Html {
  limbs = "M20-20h12l14-14v-12M26 4h18l12 12v8M22 26l18 18v16l6 6M6-52v-10l12-12h8l6 6"
  """
    <g transform="translate({at.x} {at.y})" stroke="{palette.ink}" stroke-width="3.5" stroke-linecap="round" stroke-linejoin="round">
    <path d="{limbs}" fill="none"/>
    <path d="{limbs}" fill="none" transform="scale(-1 1)"/>
    <circle cy="-42" r="13"/>
    <path d="M-23-16q0-22 23-22t23 22z" fill="#35706a"/>
    <path d="M-25-16h50q8 16 6 32Q26 52 0 52T-31 16q-2-16 6-32z" fill="#4fa08f"/>
    <path d="M0-16v68" fill="none"/>
    <path d="M-19 0q-4 14 2 28" fill="none" stroke="#bfe6d8"/>
    <path d="M-6-47h.1M6-47h.1" stroke="#fff" stroke-width="4.5"/>
    </g>
    """
}
