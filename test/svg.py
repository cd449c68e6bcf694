"""Reads the parts of a map back from its SVG."""

import collections
import functools
import math
import re

CELL = 24
SVG = "{http://www.w3.org/2000/svg}"

Bar = collections.namedtuple("Bar", "start end color")
# `strokes` run from the weed's root to each tip, and `knots` and `steps` are all that they cover.
Line = collections.namedtuple("Line", "name color notice strokes knots steps")


def read_lines(root):
    """Returns the lines in the key's order. `checks.check_key` checks that their colors agree."""
    key = with_id(root, "notices")
    lines = []
    for path, entry, notice in zip(of_class(root, "line"), key.findall(SVG + "svg"),
                                   key.findall(f"{SVG}g/{SVG}svg"), strict=True):
        strokes = [walk("M" + data) for data in path.get("d").split("M")[1:]]
        lines.append(Line(name=re.fullmatch(r"(.*) line", words(entry))[1], color=path.get("stroke"),
                          notice=words(notice), strokes=strokes, knots=set().union(*strokes),
                          steps=set().union(*map(steps, strokes))))
    return lines


def read_legs(root):
    """Returns the lattice points along each leg of the journey."""
    return [walk(leg.get("d")) for leg in of_class(root, "leg")]


def of_class(root, name):
    return [element for element in root.iter() if element.get("class") == name]


def with_id(root, name):
    return next(element for element in root.iter() if element.get("id") == name)


def words(block):
    return " ".join(row.text for row in block)


def lattice(x, y):
    assert int(x) % CELL == 0 and int(y) % CELL == 0, "a point is off the lattice"
    return int(x) // CELL, -int(y) // CELL


def pixel(point):
    return point[0] * CELL, -point[1] * CELL


def walk(data):
    """Returns each lattice point along a path, whose corners are its curves' control points."""
    corners = re.findall(r"[MQ](-?\d+) (-?\d+)", data) + re.findall(r"L(-?\d+) (-?\d+)$", data)
    points = [lattice(*corners[0])]
    for corner in corners[1:]:
        (x, y), (to_x, to_y) = points[-1], lattice(*corner)
        dx, dy = to_x - x, to_y - y
        assert dx == 0 or dy == 0 or abs(dx) == abs(dy), "a twig runs at an odd angle"
        length = max(abs(dx), abs(dy))
        points += [(x + dx * n // length, y + dy * n // length) for n in range(1, length + 1)]
    return points


def steps(points):
    return {frozenset(pair) for pair in zip(points, points[1:])}


@functools.lru_cache(maxsize=64)
def center_line(data):
    """Returns points at most a pixel apart along a path, with its curves as they're drawn."""
    curves, at = set(), None  # A line's strokes share most of their curves.
    for command, numbers in re.findall(r"([MLQ])([-\d ]+)", data):
        values = list(map(int, numbers.split()))
        end = complex(*values[-2:])
        if command != "M" and end != at:
            control = complex(*values[:2]) if command == "Q" else (at + end) / 2
            curves.add((at, control, end))
        at = end
    points = []
    for start, control, end in curves:
        count = math.ceil(2 * max(abs(control - start), abs(end - control)))
        points += [(1 - t) ** 2 * start + 2 * t * (1 - t) * control + t * t * end
                   for t in (n / count for n in range(count + 1))]
    return [(point.real, point.imag) for point in points]


def centers(circles):
    return [lattice(circle.get("cx"), circle.get("cy")) for circle in circles]


def discs(group, name):
    return group.findall(SVG + f"circle[@class='{name}']")


def badges(group):
    return [text.text for text in group.findall(SVG + "text[@text-anchor='middle']")]


def segments(data):
    return [((int(x), int(y)), (int(to_x), int(to_y)))
            for x, y, to_x, to_y in re.findall(r"M(-?\d+) (-?\d+)L(-?\d+) (-?\d+)", data)]


def bars(group):
    return [Bar(*segments(path.get("d"))[0], path.get("stroke"))
            for path in group.findall(SVG + "path[@stroke-width='6']")]


def diamonds(root):
    return [lattice(*re.match(r"M(-?\d+) (-?\d+)", end.get("d")).groups())
            for end in root.findall(SVG + "path[@class='end']")]


def leaders(root):
    return segments(root.find(SVG + "path[@stroke-width='1.2']").get("d"))


def box(block):
    x, y, width, height = (int(block.get(name)) for name in ["x", "y", "width", "height"])
    return x, y, x + width, y + height


def corner(panel):
    return tuple(map(int, re.fullmatch(r"translate\((-?\d+) (-?\d+)\)", panel.get("transform")).groups()))


def gap(point, area):
    (x, y), (left, top, right, bottom) = point, area
    return math.hypot(max(left - x, 0, x - right), max(top - y, 0, y - bottom))
