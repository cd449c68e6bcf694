// The symbols that the map and the directions share.

import markup
import ./page { Box, Pixel }
import ./palette

// A numbered ring or a disc has this radius where there's room, and then half of its outline.
pub const full_radius = 10

// A disc behind a diamond is larger, so that it shows all round.
pub const radius_around_diamond = 15

// Returns the largest radius, up to the one that's wanted, at which a mark touches none of the
// names.
pub fn fitted_radius(at: Pixel, wanted: Int, names: [Box]) -> Int {
  var radius = wanted
  for name in names {
    quarter_pixels = (16 * name.squared_distance(at)).isqrt()

    // Half of the outline is five of those.
    radius = min(radius, (quarter_pixels - 5).floor_div(4))
  }

  radius
}

// Marks where the beetle makes this change.
pub fn badge(at: Pixel, number: Int, radius: Int) -> Html {
  font_size = radius * (if number < 100 { 13 } else { 10 }) / full_radius
  """
    {disc("change", at, radius, palette.highlight)}
    <text x="{at.x}" y="{at.y + font_size * 2 / 5}" font-size="{font_size}" font-weight="bold" text-anchor="middle">{number}</text>

    """
}

pub table End | color: Str {
  start       | "#12a150"
  finish      | "#e0242f"
}

// A disc with the symbol for play or stop, so that the ends don't differ by color alone.
pub fn End.drawn_at(self, at: Pixel, radius: Int, has_diamond: Bool = false) -> Html {
  unit = F64(min(radius, full_radius)) / 2.0
  side = unit * 1.5
  symbol = match self {
    :start => "m{-unit * 0.625} {-unit}l{unit * 1.75} {unit}l{-unit * 1.75} {unit}z"
    :finish => "m{-side / 2.0} {-side / 2.0}h{side}v{side}h{-side}z"
  }

  middle: Html = if has_diamond { diamond(at) } else { "" }
  "{disc(@name, at, radius, @color)}{middle}<path d='M{at.x} {at.y}{symbol}' fill='#fff'/>\n"
}

fn disc(class: Str, at: Pixel, radius: Int, color: Str) -> Html {
  """
    <circle class="{class}" cx="{at.x}" cy="{at.y}" r="{radius}" fill="{color}" stroke="{palette.ink}" stroke-width="2.5"/>
    """
}

// Marks Doormat or Open Air, so that it isn't taken for an interchange.
pub fn diamond(at: Pixel) -> Html {
  "<path class='end' d='M{at.x} {at.y}m0-11l11 11-11 11-11-11z' stroke='#fff' stroke-width='1.5'/>\n"
}

// A short, straight piece of a line.
pub fn bar(color: Str, from: Pixel, to: Pixel) -> Html {
  "<path d='M{from.x} {from.y}L{to.x} {to.y}' stroke='{color}' stroke-width='{page.line_width}'/>\n"
}
