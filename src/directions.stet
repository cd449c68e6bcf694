// What the beetle is told about its journey, as plain text or on the card in the corner.

import markup
import ./board { Board }
import ./journey { Journey, Leg }
import ./lettering { Block, Style }
import ./lines { Line }
import ./marks { End }
import ./page { Pixel }
import ./palette

const step_style = Style { size: 16 }
const ride_style = Style { size: 14 }
const text_width = 390
const text_left = 62
const summary_top = 51
const step_gap = 17
const beetle_width = 150

// `ride` is what follows once the beetle has boarded.
data Step { action: Text, ride: Text? }

// There's a step for each leg of the journey, and one for arriving.
pub type Directions { summary: Text, steps: List<Step> }

pub fn Directions.new(way: Journey, lines: [Line], signs: Board) -> Directions {
  from = signs.name_at(way.start()) else panic("a journey starts at a named station")
  to = signs.name_at(way.end()) else panic("a journey ends at a named station")
  var steps = List<Step>()
  for index, leg in way.legs {
    line = lines[leg.line].name
    action = if index == 0 {
      "From {from}, take the {line} line."
    } else {
      ring = signs.name_at(leg.start()) else "ring {index}"
      "At {ring}, change to the {line} line."
    }

    steps.push(Step { action, ride: ride_in_words(leg, signs) })
  }

  total = minutes_in_words(way.legs.sum(leg => leg.minutes()))
  steps.push(Step { action: "Alight at {to}. Allow {total}, on six legs.", ride: none })
  Directions { summary: "{from} to {to}, {changes_in_words(way.changes().size)}", steps }
}

table changes_in_words(count: Int) -> Text {
  0    => "with no changes"
  1    => "with one change"
  2    => "with two changes"
  3    => "with three changes"
  else => "with {count} changes"
}

fn minutes_in_words(count: Int) -> Text { count.with_noun("minute", "minutes") }

fn ride_in_words(leg: Leg, signs: Board) -> Text {
  passed = leg.points[1..leg.points.size - 1].filter_map(at => signs.name_at(at))
  calls = if passed.is_empty() { "non-stop" } else { "through {passed.join(", ")}" }
  "{minutes_in_words(leg.minutes())}, {calls}."
}

pub fn Directions.printed(self) -> Text {
  var text = "{@summary}\n"
  for step in @steps {
    text.add("{step.action}\n")
    if step.ride is some(ride) { text.add("  {ride}\n") }
  }

  text
}

// A step, wrapped to fit the card.
data Entry { action: Block, ride: Block? }

fn Entry.width(self) -> Int { max(@action.width, @ride?.width else 0) }

fn Entry.height(self) -> Int { @action.height + (@ride?.height else 0) }

pub type Card { summary: Block, steps: List<Entry>, colors: List<Text> }

pub fn Card.new(way: Journey, lines: [Line], signs: Board) -> Card {
  said = Directions(way, lines, signs)
  Card {
    summary: step_style.wrapped(said.summary, text_width),
    steps: said.steps.map(step => Entry {
      action: step_style.wrapped(step.action, text_width),
      ride: step.ride.map(ride => ride_style.wrapped(ride, text_width)),
    }),
    colors: way.legs.map(leg => lines[leg.line].color()),
  }
}

pub fn Card.width(self) -> Int {
  widest = max(@summary.width, @steps.map(step => step.width()).max() else 0)
  text_left + max(text_width, widest) + beetle_width
}

pub fn Card.height(self) -> Int { max(@step_top(@steps.size) + 8, 230) }

fn Card.step_top(self, index: Size) -> Int {
  summary_top + @summary.height + step_gap + @steps[..index].sum(step => step.height() + step_gap)
}

pub fn Card.drawn_at(self, corner: Pixel) -> Html {
  stops = List.filled_by(@steps.size, index => Pixel { x: 38, y: @step_top(index) + 10 })
  var parts = List<Html>()
  for index, color in @colors { parts.push(marks.bar(color, stops[index], stops[index + 1])) }
  for index, step in @steps {
    parts.push(@mark(index, stops[index]))
    top = @step_top(index)
    parts.push(step.action.drawn_at(Pixel { x: text_left, y: top }))
    if step.ride is some(ride) {
      parts.push(faint(ride, Pixel { x: text_left, y: top + step.action.height }))
    }
  }

  """
    <g id="directions" transform="translate({corner.x} {corner.y})">
    <rect width="{@width()}" height="{@height()}" rx="14" fill="#fffefa" stroke="{palette.ink}" stroke-width="2"/>
    <text x="26" y="42" font-size="22" font-weight="bold">Directions for a beetle</text>
    {faint(@summary, Pixel { x: 25, y: summary_top })}
    {parts}{beetle(Pixel { x: @width() - beetle_width / 2 - 8, y: @height() / 2 + 8 })}
    </g>
    """
}

fn Card.mark(self, step: Size, at: Pixel) -> Html {
  if step == 0 { return End.start.drawn_at(at, marks.full_radius) }
  if step == @colors.size { return End.finish.drawn_at(at, marks.full_radius) }
  marks.badge(at, step, marks.full_radius)
}

fn faint(block: Block, top_left: Pixel) -> Html {
  "<g fill='{palette.faint_ink}'>{block.drawn_at(top_left)}</g>"
}

// Even its legs keep to the bends of a transit line.
fn beetle(at: Pixel) -> Html {
  limbs = "M20-20h12l14-14v-12M26 4h18l12 12v8M22 26l18 18v16l6 6M6-52v-10l12-12h8l6 6"
  """
    <g transform="translate({at.x} {at.y})" stroke="{palette.ink}" stroke-width="3.5" stroke-linecap="round" stroke-linejoin="round">
    <path d="{limbs}" fill="none"/>
    <path d="{limbs}" fill="none" transform="scale(-1 1)"/>
    <circle cy="-42" r="13"/>
    <path d="M-23-16q0-22 23-22t23 22z" fill="#35706a"/>
    <path d="M-25-16h50q8 16 6 32Q26 52 0 52T-31 16q-2-16 6-32z" fill="#4fa08f"/>
    <path d="M0-16v68" fill="none"/>
    <path d="M-19 0q-4 14 2 28" fill="none" stroke="#bfe6d8"/>
    <path d="M-6-47h.1M6-47h.1" stroke="#fff" stroke-width="4.5"/>
    </g>
    """
}
