#!/usr/bin/env python3
"""Runs the built program, and checks that the walls, the roof and the ground are drawn where the
weeds take them to be. That's the outline that checks.py checks the weeds against."""

import collections
import math
import re

import checks
from program import EVERYDAY, FIVE, draw
from svg import SVG, center_line, corner, diamonds, pixel, read_lines, with_id

ROOF = [pixel((x, checks.roof(x))) for x in range(-14, 1)]
WALLS = [pixel((x, y)) for x in [-14, 0] for y in range(checks.roof(x))]
DOOR = [pixel((0, y)) for y in range(1, 11)]

# Anything else, such as a style, a clip or an opacity, could move or hide a shape unnoticed.
UNDERSTOOD = {"id", "class", "viewBox", "font-family", "font-size", "transform", "d", "x", "y", "width",
              "height", "rx", "cx", "cy", "r", "fill", "stroke", "stroke-width", "stroke-linecap",
              "stroke-linejoin", "stroke-dasharray"}

# `points` are its corners and control points on the sheet, and its ink goes `reach` beyond them.
Shape = collections.namedtuple("Shape", "element points reach is_filled")


def path_points(data):
    points, at = [], 0j
    for command, numbers in re.findall(r"([A-Za-z])([^A-Za-z]*)", data):
        assert command in "MmLlHhVvQqTtZz", f"a path has the command {command}"
        values = [float(number) for number in re.findall(r"-?\d*\.?\d+", numbers)]
        if command in "Hh":
            pairs = [complex(x, at.imag * command.isupper()) for x in values]
        elif command in "Vv":
            pairs = [complex(at.real * command.isupper(), y) for y in values]
        else:
            pairs = [complex(x, y) for x, y in zip(values[::2], values[1::2])]
        for index, pair in enumerate(pairs):
            points.append(pair if command.isupper() else at + pair)
            if command not in "Qq" or index % 2:  # A curve's first pair is its control point.
                at = points[-1]
        if command in "Mm":
            start = at - pairs[-1] + pairs[0]
        elif command in "Zz":
            at = start
    return points


def shapes(element, offset=0j, paint={}):
    """Yields the shapes in the order that they're painted, apart from the text and the panels."""
    tag = element.tag.removeprefix(SVG)
    if tag in ["title", "text"] or element.get("id") in ["names", "notices", "directions"]:
        return
    assert set(element.attrib) <= UNDERSTOOD, f"a {tag} has {set(element.attrib) - UNDERSTOOD}"
    if element.get("transform"):
        assert re.fullmatch(r"translate\(-?\d+ -?\d+\)", element.get("transform")), f"a {tag} is distorted"
        offset += complex(*corner(element))
    is_sheet = not paint  # Nothing is above it to inherit from.
    paint = paint | element.attrib
    if tag == "g" or is_sheet:
        for child in element:
            yield from shapes(child, offset, paint)
        return

    def number(name):
        return float(element.get(name, 0))

    if tag == "rect":
        points = [complex(number("x") + across * number("width"), number("y") + down * number("height"))
                  for across, down in [(0, 0), (1, 0), (1, 1), (0, 1)]]
    elif tag == "circle":
        points = [complex(number("cx"), number("cy"))]
    else:
        assert tag == "path", f"the map has a {tag}"
        points = path_points(element.get("d"))
    stroke = 0 if paint.get("stroke", "none") == "none" else float(paint.get("stroke-width", 1))
    yield Shape(element, [offset + point for point in points], stroke / 2 + number("r"),
                paint["fill"] != "none")


def distance(shape, point):
    """From a point to the ink of a shape with straight sides. It's negative inside the ink."""
    nearest, is_inside = math.inf, False
    for start, end in zip(shape.points, shape.points[1:] + shape.points[:1]):
        along = min(max(((point - start) / (end - start)).real, 0), 1)
        nearest = min(nearest, abs(point - start - along * (end - start)))
        if (start.imag > point.imag) != (end.imag > point.imag):
            is_inside ^= point.real < (start + (end - start) * (point - start).imag / (end - start).imag).real
    return (-nearest if is_inside else nearest) - shape.reach


def lies_on(shape, at, twig):
    """Whether the twig would touch the shape here, and sink in by at most a quarter of its width."""
    return twig.reach / 2 <= distance(shape, complex(*at)) <= twig.reach


def check_ground(drawn, twig, root):
    paper, earth, mat = [shape for shape in drawn if shape.element.tag == SVG + "rect"]
    edge = drawn[drawn.index(earth) + 1]
    left, top, width, height = map(int, root.get("viewBox").split())
    for x in range(left, left + width + 1):
        assert lies_on(earth, (x, 0), twig) and lies_on(edge, (x, 0), twig), f"the ground has moved at {x}"
    assert earth.is_filled and earth.points[2].imag >= top + height, "the ground is hollow"
    assert lies_on(mat, pixel(diamonds(root)[0]), twig), "the mat has moved"
    return earth.points[0].imag


def check_house(drawn, twig, root, ground_level):
    """Returns the roof. The chimney and its smoke are scenery, and may be anywhere."""
    house = set(with_id(root, "house").iter())
    chimney, smoke, walls, roof, *fittings = [shape for shape in drawn if shape.element in house]
    door = next(shape for shape in fittings if shape.element is with_id(root, "door")[0])
    for name, shape, corners, outline in [("roof", roof, 3, ROOF), ("wall", walls, 5, WALLS + ROOF),
                                          ("door", door, 4, DOOR)]:
        assert re.fullmatch(r"M[-\d. LlHhVv]+z", shape.element.get("d")), f"the {name} isn't straight"
        assert len(shape.points) == corners and shape.is_filled, f"the {name} has lost its shape"
        for at in outline:
            assert lies_on(shape, at, twig), f"the {name} has moved from {at}"
    assert walls.points[0].imag == walls.points[-1].imag == ground_level, "the house is off the ground"
    for shape in [roof] + fittings:
        assert all(distance(walls, point) + shape.reach < 0.5 for point in shape.points), \
            f"{shape.element.attrib} sticks out of the house"
    return roof


def check(errands, *options):
    """Returns the lines whose twigs touch the roof as it's drawn."""
    root = draw(errands, options)
    drawn = list(shapes(root))
    twigs = [shape for shape in drawn if shape.element.get("class") == "line"]
    for twig in twigs:
        assert twig.points == path_points(twig.element.get("d")), "a weed has moved off the lattice"
    roof = check_house(drawn, twigs[0], root, check_ground(drawn, twigs[0], root))
    lines = read_lines(root)
    checks.check_key(root, lines)
    return [line.name for line, twig in zip(lines, twigs, strict=True)
            if any(lies_on(roof, at, twig) for at in center_line(twig.element.get("d")))]


if __name__ == "__main__":
    # Dry Cleaning rests on the slope, and Post Office reaches up the wall to the eaves.
    on_roof = check(FIVE)
    assert on_roof == ["Post Office", "Dry Cleaning"], f"the roof is touched by {on_roof}"
    check(["bank"], "--wind=0")
    check(EVERYDAY * 3, "--wind=10", "--forking=10")
