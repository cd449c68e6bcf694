// The symbols that the map and the directions share.

import markup
import ./page { Pixel }
import ./palette

// Marks where the beetle makes this change.
pub fn badge(at: Pixel, number: Int) -> Html {
  """
    <circle class="change" cx="{at.x}" cy="{at.y}" r="10" fill="{palette.highlight}" stroke="{palette.ink}" stroke-width="2.5"/>
    <text x="{at.x}" y="{at.y + 5}" font-size="13" font-weight="bold" text-anchor="middle">{number}</text>

    """
}

// A diamond, so that it isn't taken for an interchange.
pub fn journey_end(at: Pixel) -> Html {
  "<path class='end' d='M{at.x} {at.y}m0-11l11 11-11 11-11-11z' stroke='#fff' stroke-width='1.5'/>\n"
}

// A short, straight piece of a line.
pub fn bar(line: Size, from: Pixel, to: Pixel) -> Html {
  color = palette.line_color(line)
  "<path d='M{from.x} {from.y}L{to.x} {to.y}' stroke='{color}' stroke-width='{page.line_width}'/>\n"
}
