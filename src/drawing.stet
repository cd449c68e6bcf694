// Draws a network as an SVG poster.

import markup
import ./board { Board }
import ./directions { Card }
import ./enquiry { Plan }
import ./journey { Journey }
import ./key { Key }
import ./marks { End }
import ./network { Network }
import ./page { Box, Pixel }
import ./palette
import ./scenery
import ./station { Station }

const margin = 70
const title_height = 110
const panels_top = 80  // Far enough under the ground to leave room for the doormat's name.
const panel_gap = 35
const narrowest_key = 595
const highlight_width = 18

pub fn poster(map: Network, signs: Board, plan: Plan) -> Text {
  content = extent(map, signs)
  card = Card(plan.way, map.lines, signs)

  // The key fills the room beside the card, and widens the sheet if even one column won't fit.
  room = max(content.right - content.left - card.width() - panel_gap, narrowest_key)
  key = Key(map, plan.avoided, room)
  card_left = content.left + max(room, key.width()) + panel_gap
  right = card_left + card.width() + margin
  sheet = Box {
    left: content.left - margin,
    top: content.top - title_height - margin,
    right,
    bottom: panels_top + max(card.height(), key.height()) + margin,
  }

  width = sheet.right - sheet.left
  height = sheet.bottom - sheet.top
  svg: Html = """
    <svg xmlns="http://www.w3.org/2000/svg" viewBox="{sheet.left} {sheet.top} {width} {height}" font-family="Helvetica, Arial, 'Liberation Sans', sans-serif" fill="{palette.ink}">
    <title>All Lines from the Doormat</title>
    <rect x="{sheet.left}" y="{sheet.top}" width="{width}" height="{height}" fill="{palette.paper}"/>
    {title(sheet)}
    {scenery.sky(Pixel { x: right - margin - 46, y: sheet.top + margin + 26 }, map.rules.wind)}
    {highlight(plan.way)}
    {clearings(plan.way, signs)}
    {scenery.ground(sheet)}
    {scenery.doormat(map.doormat)}
    {scenery.cottage()}
    {lines(map)}
    {footprints(plan.way)}
    {leaders(signs)}
    {interchange_rings(map)}
    {signs.stations.map(station => mark(station, plan.way, map))}
    {journey_marks(plan.way, map, signs)}
    <g id="names">
    {signs.stations.map(named => named.block.drawn_in(named.box, named.align))}</g>
    {key.drawn_at(Pixel { x: content.left, y: panels_top })}
    {card.drawn_at(Pixel { x: card_left, y: panels_top })}
    </svg>

    """
  svg.xml()
}

fn extent(map: Network, signs: Board) -> Box {
  var box = scenery.house_box
  for weed in map.heap.weeds {
    for at in weed.knots { box = box.joined(page.pixel(at).square(page.line_width)) }
  }

  for named in signs.stations { box = box.joined(named.box) }
  box
}

fn title(sheet: Box) -> Html {
  x = sheet.left + margin
  y = sheet.top + margin
  """
    <text x="{x}" y="{y + 24}" font-size="42" font-weight="bold">All Lines from the Doormat</text>
    <text x="{x}" y="{y + 56}" font-size="18" fill="{palette.faint_ink}">Why you will be staying in today</text>
    """
}

fn lines(map: Network) -> Html {
  var paths = List<Html>()
  for line, weed in map.heap.weeds {
    data = weed.strokes().map(stroke => page.rounded_path(stroke)).join("")
    paths.push("<path class=\"line\" stroke=\"{map.lines[line].color()}\" d=\"{data}\"/>\n")
  }

  "<g fill=\"none\" stroke-width=\"{page.line_width}\" stroke-linecap=\"round\">\n{paths}</g>"
}

fn interchange_rings(map: Network) -> Html {
  var rings = List<Html>()
  for place in map.interchanges {
    at = page.pixel(place.at)
    rings.push("<circle class='interchange' cx='{at.x}' cy='{at.y}' r='6.5'/>\n")
  }

  "<g fill='#fff' stroke='{palette.ink}' stroke-width='2.5'>\n{rings}</g>"
}

// The journey is marked twice: by a highlight under the lines, and by footprints along them. The
// highlight's dark middle shows beside a pale line, and its yellow edge beside a dark one.
fn highlight(way: Journey) -> Html {
  data = way.legs.map(leg => page.rounded_path(leg.points)).join("")
  """
    <g id="highlight" fill="none" stroke-linecap="round" stroke-linejoin="round">
    <path d="{data}" stroke="{palette.highlight}" stroke-width="{highlight_width}"/>
    <path d="{data}" stroke="{palette.ink}" stroke-width="11"/>
    </g>
    """
}

// A name may be nearer to a line than the highlight reaches, so the paper is put back behind it.
fn clearings(way: Journey, signs: Board) -> Html {
  passed = way.legs.flat_map(leg => leg.points).map(point => page.pixel(point))
  var data = ""
  for named in signs.stations {
    box = named.box
    if passed.any(at => box.is_closer_than(page.cell + highlight_width / 2, at)) {
      data.add("M{box.left} {box.top}H{box.right}V{box.bottom}H{box.left}z")
    }
  }

  "<path id='clearings' d='{data}' fill='{palette.paper}'/>"
}

fn footprints(way: Journey) -> Html {
  var legs = List<Html>()
  for leg in way.legs {
    legs.push("<path class='leg' d='{page.rounded_path(leg.points)}'/>\n")
  }

  """
    <g fill="none" stroke="#fff" stroke-width="2.6" stroke-linecap="round" stroke-dasharray="0.1 7">
    {legs}</g>
    """
}

// The names were placed around the scenic journey, so another's marks have to fit among them.
fn journey_marks(way: Journey, map: Network, signs: Board) -> List<Html> {
  names = signs.stations.map(named => named.box)
  var found = List<Html>()
  for (end, point) in [(End.start, way.start()), (End.finish, way.end())] {
    at = page.pixel(point)
    has_diamond = point == map.doormat or point == map.open_air()
    wanted = if has_diamond { marks.radius_around_diamond } else { marks.full_radius }
    found.push(end.drawn_at(at, marks.fitted_radius(at, wanted, names), has_diamond))
  }

  for index, point in way.changes() {
    at = page.pixel(point)
    found.push(marks.badge(at, index + 1, marks.fitted_radius(at, marks.full_radius, names)))
  }

  found
}

fn leaders(signs: Board) -> Html {
  var data = ""
  for station in signs.stations {
    end = station.leader else continue
    start = page.pixel(station.at)
    data.add("M{start.x} {start.y}L{end.x} {end.y}")
  }

  "<path d='{data}' stroke='{palette.ink}' stroke-width='1.2'/>"
}

fn mark(station: Station, way: Journey, map: Network) -> Html {
  at = page.pixel(station.at)
  match station.kind {
    // It has its ring already, whether or not there was room to name it.
    :interchange | :change => ""
    :stop(_, _) | :terminus(_, _) => {
      bar = station.kind.bar(station.at) else panic("a stop has a bar")
      marks.bar(map.lines[bar.line].color(), bar.from, bar.to)
    }
    // At an end of the journey, the diamond is part of that end's mark.
    :doormat | :open_air if station.at == way.start() or station.at == way.end() => ""
    :doormat | :open_air => marks.diamond(at)
  }
}
