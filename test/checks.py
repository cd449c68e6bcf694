"""Checks the rules in NOTES.md against a map's SVG alone."""

import collections
import colorsys
import itertools
import math
import re

import program
from svg import (CELL, SVG, badges, bars, box, center_line, centers, corner, diamonds, discs, gap,
                 lattice, leaders, of_class, pixel, read_legs, read_lines, steps, with_id, words)

CROSSING = r"\w+ (Cross|Circus|Green|Corner|Park|Junction|End)( Again| \d+)?"

# `names` is a pattern for what the station may be called, and `reach` how near its name has to be.
Station = collections.namedtuple("Station", "at names reach")


def check_map(errands, *options, done=()):
    """Draws a map with its scenic journey, makes every check, and returns it."""
    options = [*options, *(f"--done={name}" for name in done)]
    print(len(errands), "errands", *options, flush=True)
    root = program.draw(errands, options)
    lines = read_lines(root)
    assert len(lines) == len(errands) - len(done)
    check_resting(lines)
    check_interchanges(root, lines)
    check_key(root, lines)
    check_scenic(root, lines, is_whole=not done)
    check_ties(root, check_journey(root, lines) + check_stops(root, lines))
    check_names(root)
    check_clearance(root)
    check_highlight(root, lines)
    check_panels(root)
    check_card(root, program.run(errands, [*options, "--directions"]).decode())
    return root


def roof(x):
    return 13 + min(-x, x + 14) if -14 <= x <= 0 else None


def check_resting(lines):
    weeds = [line.knots for line in lines]
    assert any(x == 0 and 0 < y <= 11 for x, y in weeds[0]), "the first weed is off the door"
    earlier = set()
    for weed in weeds:
        assert all(y >= (roof(x) if -14 < x < 0 else 0) for x, y in weed), "a twig is buried"
        holds = [y for x, y in weed if y == 0 or y == roof(x) or (x, y) in earlier]
        assert holds and min(holds) < max(y for _, y in weed), "a weed floats"
        earlier |= weed


def check_interchanges(root, lines):
    seen, shared = set(), []
    for line in lines:
        shared += line.knots & seen
        seen |= line.knots
    assert sorted(centers(of_class(root, "interchange"))) == sorted(set(shared))
    middles = [tuple(map(sum, zip(*step))) for line in lines for step in line.steps]
    assert len(set(middles)) == len(middles), "twigs meet between lattice points"


def check_key(root, lines):
    key, colors = with_id(root, "notices"), [line.color for line in lines]
    assert [bar.color for bar in bars(key)] == colors, "a bar in the key has the wrong color"
    assert len(set(colors)) == len(colors), "two lines have one color"
    for bar, entry in zip(bars(key), key.findall(SVG + "svg"), strict=True):
        assert gap((bar.end[0] + 14, bar.end[1]), box(entry)) == 0, "a bar is beside another line"
    assert len({line.name.casefold() for line in lines}) == len(lines), "two lines share a name"


def longest_chain(weeds, chain):
    """Returns the most lines, up to four, in a chain that starts with these and has none twice."""
    if len(chain) == 4:
        return 4
    return max((longest_chain(weeds, chain + [line]) for line, weed in enumerate(weeds)
                if line not in chain and weed & weeds[chain[-1]]), default=len(chain))


def check_scenic(root, lines, is_whole):
    weeds = [line.knots for line in lines]
    legs = read_legs(root)
    if is_whole:
        assert len(legs) == min(len(weeds), 4)
    else:
        assert len(legs) >= longest_chain(weeds, [0]), "the beetle could have made more changes"
    assert diamonds(root) == [legs[0][0], legs[-1][-1]] and legs[0][0][1] == 0
    said = with_id(root, "directions").findall(SVG + "svg")
    assert words(said[0]).startswith("From Doormat,") and words(said[-1]).startswith("Alight at Open Air.")
    assert not any(words(step).startswith("At ring ") for step in said)


def check_journey(root, open_lines):
    """Returns the stations that the card names."""
    by_name = {line.name: line for line in open_lines}
    legs = read_legs(root)
    assert centers(discs(root, "start")) == [legs[0][0]] and centers(discs(root, "finish")) == [legs[-1][-1]]
    changes = centers(discs(root, "change"))
    assert changes == [leg[-1] for leg in legs[:-1]] == [leg[0] for leg in legs[1:]]
    assert set(changes) <= set(centers(of_class(root, "interchange")))

    # Follow the card as the beetle would, looking up each line in the key.
    card = with_id(root, "directions")
    said = card.findall(SVG + "svg")
    assert len(said) == len(legs) + 1 and len(bars(card)) == len(legs)
    assert badges(root) == badges(card) == [str(number) for number in range(1, len(legs))]
    last = re.match(r"Alight at (.*)\. Allow ", words(said[-1]))[1]
    stations = [Station(pixel(legs[-1][-1]), re.escape(last), 15)]
    for leg, step, bar in zip(legs, said, bars(card)):
        station, name = re.fullmatch(r"(?:From|At) (.*?), (?:take|change to) the (.*) line\.",
                                     words(step)).groups()
        assert name in by_name, "the beetle takes a line that isn't open"
        assert steps(leg) <= by_name[name].steps, "the beetle leaves its line"
        assert bar.color == by_name[name].color, "a bar on the card has the wrong color"
        assert box(step)[1] <= bar.start[1] <= box(step)[3], "a bar is beside another step"
        stations.append(Station(pixel(leg[0]), re.escape(station), 22 if leg is legs[0] else 15))
    return stations


def check_stops(root, lines):
    """Returns the stations that have a tick, which starts on its line, or a bar across it."""
    by_color, stations = {line.color: line for line in lines}, []
    for bar in bars(root):
        line = by_color[bar.color]
        is_tick = math.dist(bar.start, bar.end) <= 10
        at = bar.start if is_tick else tuple((a + b) // 2 for a, b in zip(bar.start, bar.end))
        assert lattice(*at) in line.knots, "a stop has another line's color"
        stations.append(Station(at, re.escape(line.name) + "( .*)?", 12))
    counts = collections.Counter(bar.color for bar in bars(root))
    assert all(3 <= counts[line.color] <= 7 for line in lines), "a line has too few or too many stops"
    assert len({station.at for station in stations}) == len(stations), "two stops are at one point"
    return stations


def check_ties(root, marked):
    """Pairs each name with a station that it's beside or tied to, and that could have that name.
    Every station in `marked` and every thin line has to get a name, but a plain ring needn't."""
    rings = {pixel(at) for at in centers(of_class(root, "interchange"))}
    stations = marked + [Station(at, CROSSING, 12) for at in rings - {each.at for each in marked}]
    thin_lines = dict(leaders(root))
    assert len(thin_lines) == len(leaders(root)) and set(thin_lines) <= {each.at for each in marked}
    names = [(words(block), box(block)) for block in with_id(root, "names")]

    def is_tied(station, name, area):
        at, reach = (thin_lines[station.at], 1) if station.at in thin_lines else (station.at, station.reach)
        return gap(at, area) <= reach + 0.5 and re.fullmatch(station.names, name)

    choices = {station: [name for name, area in names if is_tied(station, name, area)]
               for station in stations}
    owners = {}

    # A name may be beside two stations, so a station can ask another to choose again.
    def choose(station, tried):
        for name in choices[station]:
            if name not in tried:
                tried.add(name)
                if name not in owners or choose(owners[name], tried):
                    owners[name] = station
                    return True
        return False

    for index, station in enumerate(stations):
        assert choose(station, set()) or index >= len(marked), f"{station} has no name"
    assert len(owners) == len(names), "a name is beside no station of its own"


def check_names(root):
    blocks = list(with_id(root, "names"))
    assert len({words(block).casefold() for block in blocks}) == len(blocks), "two stations share a name"
    left, top, width, height = map(int, root.get("viewBox").split())
    boxes = []
    for block in blocks:
        x, y, w, h = (int(block.get(name)) for name in ["x", "y", "width", "height"])
        assert left <= x and x + w <= left + width and top <= y and y + h <= top + height
        for row in block:
            assert 0 <= int(row.get("x")) <= w - int(row.get("textLength")) and int(row.get("y")) < h
        boxes.append((x, y, x + w, y + h))
    for a, b in itertools.combinations(boxes, 2):
        assert a[2] < b[0] or b[2] < a[0] or a[3] < b[1] or b[3] < a[1], "two names overlap"


def filled(bar):
    """Returns points all over a bar, which is six pixels wide and has square ends."""
    start, along = complex(*bar.start), complex(*bar.end) - complex(*bar.start)
    points = [start + along * (n / 16 + 1j * side / abs(along))
              for n in range(17) for side in range(-3, 4)]
    return [(point.real, point.imag) for point in points]


def check_clearance(root):
    """No name's box has any of the network or the house in it."""
    nearby = collections.defaultdict(list)
    for block in with_id(root, "names"):
        left, top, right, bottom = area = box(block)
        assert right <= -14 * CELL or left >= 0 or bottom <= -20 * CELL or top > 3, "a name is on the house"
        assert bottom <= 0 or words(block) == "Doormat", "a name is in the ground"
        for x in range(left // CELL - 1, right // CELL + 2):
            for y in range(top // CELL - 1, bottom // CELL + 2):
                nearby[x, y].append((words(block), area))

    def keep_clear(points, radius, what):
        for x, y in points:
            for name, area in nearby.get((x // CELL, y // CELL), []):
                assert gap((x, y), area) > radius, f"{name} covers {what}"

    for line in of_class(root, "line"):
        keep_clear(center_line(line.get("d")), 3, "a twig")
    for ring in of_class(root, "interchange") + discs(root, "change") + discs(root, "start") + discs(root, "finish"):
        keep_clear([(int(ring.get("cx")), int(ring.get("cy")))], float(ring.get("r")) + 1.25, "a ring")
    for x, y in map(pixel, diamonds(root)):
        keep_clear([(x + dx, y + side * (11 - abs(dx))) for dx in range(-11, 12) for side in [-1, 1]],
                   0, "a diamond")
    for bar in bars(root):
        keep_clear(filled(bar), 0, "a stop's mark")
    for (x, y), end in leaders(root):
        points = center_line(f"M{x} {y}L{end[0]} {end[1]}")
        # Its end is meant to touch its own name.
        keep_clear([at for at in points if math.dist(at, end) > 1], 0.6, "a thin line")


def luminance(color):
    if color.startswith("hsl"):
        hue, saturation, lightness = map(int, re.findall(r"\d+", color))
        channels = colorsys.hls_to_rgb(hue / 360, lightness / 100, saturation / 100)
    else:
        channels = [byte / 255 for byte in bytes.fromhex(color[1:])]
    linear = [c / 12.92 if c <= 0.04045 else ((c + 0.055) / 1.055) ** 2.4 for c in channels]
    return 0.2126 * linear[0] + 0.7152 * linear[1] + 0.0722 * linear[2]


def contrast(one, other):
    """As WCAG defines it, which asks for 3 between the parts of a picture."""
    dark, light = sorted([luminance(one), luminance(other)])
    return (light + 0.05) / (dark + 0.05)


def check_highlight(root, lines):
    """It follows the footprints alone, stands out from every line, and is never behind a name."""
    bands, clearings = with_id(root, "highlight"), with_id(root, "clearings")
    route = "".join(leg.get("d") for leg in of_class(root, "leg"))
    assert all(band.get("d") == route for band in bands), "the highlight leaves the journey"
    widths = [int(band.get("stroke-width")) for band in bands] + [6]
    assert all(under >= over + 4 for under, over in zip(widths, widths[1:])), "a band is hidden"
    for color in [line.color for line in lines]:
        assert any(contrast(color, band.get("stroke")) >= 3 for band in bands), f"it's faint on {color}"

    assert list(root).index(clearings) == list(root).index(bands) + 1
    assert clearings.get("fill") == root.find(SVG + "rect").get("fill")
    points = center_line(route)
    for block in with_id(root, "names"):
        left, top, right, bottom = area = box(block)
        if all(gap(at, area) > 100 + widths[0] for at in points[::100]):
            continue  # The points are at most a pixel apart, so none of the others is near either.
        assert (f"M{left} {top}H{right}V{bottom}H{left}z" in clearings.get("d")
                or all(gap(at, area) > widths[0] / 2 for at in points)), f"{words(block)} is highlighted"


def check_panels(root):
    """Each piece of text in the key or on the card is on the sheet, and has its place to itself."""
    def on_sheet(panel, area):
        x, y = corner(panel)
        return area[0] + x, area[1] + y, area[2] + x, area[3] + y

    def holds(outer, inner):
        return outer[0] <= inner[0] and outer[1] <= inner[1] and inner[2] <= outer[2] and inner[3] <= outer[3]

    left, top, width, height = map(int, root.get("viewBox").split())
    key, card = with_id(root, "notices"), with_id(root, "directions")
    frame = card.find(SVG + "rect")
    card_area = 0, 0, int(frame.get("width")), int(frame.get("height"))
    texts = [box(text) for text in card.iter(SVG + "svg")]
    assert all(holds(card_area, text) for text in texts), "a step is off the card"
    assert all(above[3] <= below[1] for above, below in zip(texts, texts[1:])), "a step is hidden"
    areas = [on_sheet(key, box(text)) for text in key.iter(SVG + "svg")] + [on_sheet(card, card_area)]
    assert all(holds((left, top, left + width, top + height), area) for area in areas), "a panel is off the sheet"
    for a, b in itertools.combinations(areas, 2):
        assert a[2] <= b[0] or b[2] <= a[0] or a[3] <= b[1] or b[3] <= a[1], "part of the key is hidden"


def check_card(root, printed):
    said = [words(block) for block in with_id(root, "directions").iter(SVG + "svg")]
    assert said == [row.removeprefix("  ") for row in printed.splitlines()], "the card has other words"
