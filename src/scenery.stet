// The parts of the picture that aren't the network.

import markup
import ./grid { Point }
import ./growth { Dial }
import ./house
import ./page { Box, Pixel, cell }
import ./palette

// Surfaces are set back by half a line's width, so that a twig lies on them and not in them.
pub const setback = page.line_width / 2

pub const house_box = Box {
  left: -house.width * cell,
  top: -(house.wall_height + house.width / 2) * cell,
  right: 0,
  bottom: 0,
}

pub fn ground(sheet: Box) -> Html {
  width = sheet.right - sheet.left
  """
    <rect x="{sheet.left}" y="{setback}" width="{width}" height="{sheet.bottom}" fill="{palette.earth}"/>
    <path d="M{sheet.left} {setback + 1}h{width}" stroke="#b9ad92" stroke-width="2"/>
    """
}

// A lovely day to have gone out in. The sun is here, with a gust to its left for every two points
// of wind. It all fits in the band beside the title.
pub fn sky(sun: Pixel, wind: Dial) -> Html {
  var gusts = ""
  for gust in 0..wind.ceil_div(2) {
    x = sun.x - 90 - [0, 190, 10, 290, 270][gust]
    y = sun.y + [4, 28, 58, -14, 68][gust]
    gusts.add("M{x} {y}h{-70 - 6 * wind}q-6 0-10-4l-6-6q-4-4-4-9t4-9t9-4t9 4l3 3")
  }

  """
    <circle cx="{sun.x}" cy="{sun.y}" r="46" fill="#f9e7b0"/>
    <path d="{gusts}" fill="none" stroke="#d8e2e4" stroke-width="4" stroke-linecap="round"/>
    """
}

// The mat runs from the door to a little past this point.
pub fn doormat(covers: Point) -> Html {
  length = page.pixel(covers).x + 2 * cell
  """
    <rect x="0" y="{setback}" width="{length}" height="12" rx="3" fill="#c49a5c"/>
    <path d="M6 {setback + 6}H{length - 4}" stroke="#9c7438" stroke-width="7" stroke-dasharray="2 5"/>
    """
}

// Somebody is at the window, with a cup of tea.
pub fn cottage() -> Html {
  left = house_box.left + 2 * (setback + 1)
  eaves = -house.wall_height * cell - setback
  middle = left / 2
  ridge = eaves + middle
  door_top = -house.door_height * cell
  """
    <g id="house" transform="translate({-setback - 1} {setback})" stroke="#59607a" stroke-width="2.5" stroke-linejoin="round" stroke-linecap="round">
    <path d="M{left + 42} {eaves}v-120h36v120z" fill="#d9b8a3"/>
    <path d="M{left + 60} {eaves - 134}v-8q0-8-6-14l-14-14q-6-6-14-6h-40" fill="none" stroke="#d9d6d0" stroke-width="6"/>
    <path d="M{left} 0V{eaves}L{middle} {ridge}L0 {eaves}V0z" fill="#fffefa"/>
    <path d="M{left} {eaves}L{middle} {ridge}L0 {eaves}z" fill="#c3cedb"/>
    <circle cx="{middle}" cy="{eaves - 62}" r="22" fill="#fffefa"/>
    <path d="M{middle - 22} {eaves - 62}h44m-22-22v44" fill="none"/>
    <g id="door">
    <path d="M-104 0V{door_top}H0V0z" fill="#7fa99b"/>
    <path d="M-86 {door_top + 20}h68v84h-68zM-86-104h68v82h-68z" fill="#93b9ac" stroke-width="1.5"/>
    <path d="M-68-137h40v10h-40z" fill="#f2d488" stroke-width="1.5"/>
    <circle cx="-89" cy="-132" r="6" fill="#f2d488" stroke-width="1.5"/>
    </g>
    <g transform="translate({left + 48} -236)">
    <path d="M0 0h128v124H0z" fill="#fbe9b4"/>
    <path d="M34 124q0-36 28-36t28 36z" fill="#59607a"/>
    <circle cx="64" cy="66" r="17" fill="#59607a"/>
    <path d="M98 110h16v6q0 8-8 8t-8-8zm16 2q8 0 6 5t-7 3" fill="#fffefa" stroke-width="1.5"/>
    <path d="M106 103q-5-5 0-10t0-10" fill="none" stroke-width="1.2"/>
    <path d="M0 0h40Q34 50 0 74zM128 0H88q6 50 40 74z" fill="#e9b5a8" stroke-width="1.5"/>
    <path d="M-8 124h144v9H-8z" fill="#c3cedb"/>
    </g>
    </g>
    """
}
