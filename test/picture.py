#!/usr/bin/env python3
"""Runs the built program, and checks the rules in NOTES.md against the SVG alone."""

import itertools
import os
import re
import subprocess
import xml.etree.ElementTree as ElementTree

CELL = 24
SVG = "{http://www.w3.org/2000/svg}"
EVERYDAY = ["go to the post office", "call the dentist", "bank", "return library books", "buy milk",
            "bottle bank", "dry cleaning", "vet", "pay the gas bill", "haircut", "mow the lawn"]
AWKWARD = ["<svg onload='x'> & \"co\"", "bank", "bank", "Doormat", "open air", "W" * 500, "郵便局",
           "a\x01b\ufffe", "e" + "\u0301" * 40, "مكتب البريد", "\u200d", "👨‍👩‍👧‍👦" * 30, "]]>"]


def draw(errands, options):
    return subprocess.run([os.environ["PROGRAM"], *options], input="\n".join(errands).encode(),
                          stdout=subprocess.PIPE, check=True).stdout


def lattice(x, y):
    assert int(x) % CELL == 0 and int(y) % CELL == 0, "a point is off the lattice"
    return int(x) // CELL, -int(y) // CELL


def walk(data):
    """Returns each lattice point along a path, whose corners are its curves' control points."""
    corners = re.findall(r"[MQ](-?\d+) (-?\d+)", data) + re.findall(r"L(-?\d+) (-?\d+)$", data)
    points = [lattice(*corners[0])]
    for corner in corners[1:]:
        (x, y), (to_x, to_y) = points[-1], lattice(*corner)
        dx, dy = to_x - x, to_y - y
        assert dx == 0 or dy == 0 or abs(dx) == abs(dy), "a twig runs at an odd angle"
        length = max(abs(dx), abs(dy))
        points += [(x + dx * n // length, y + dy * n // length) for n in range(1, length + 1)]
    return points


def steps(points):
    return {frozenset(pair) for pair in zip(points, points[1:])}


def of_class(root, name):
    return [element for element in root.iter() if element.get("class") == name]


def with_id(root, name):
    return next(element for element in root.iter() if element.get("id") == name)


def words(block):
    return " ".join(row.text for row in block)


def centers(circles):
    return [lattice(circle.get("cx"), circle.get("cy")) for circle in circles]


def roof(x):
    return 13 + min(-x, x + 14) if -14 <= x <= 0 else None


def check_resting(weeds):
    assert any(x == 0 and 0 < y <= 11 for x, y in weeds[0]), "the first weed is off the door"
    earlier = set()
    for weed in weeds:
        assert all(y >= (roof(x) if -14 < x < 0 else 0) for x, y in weed), "a twig is buried"
        holds = [y for x, y in weed if y == 0 or y == roof(x) or (x, y) in earlier]
        assert holds and min(holds) < max(y for _, y in weed), "a weed floats"
        earlier |= weed


def check_interchanges(root, weeds, lines):
    seen, shared = set(), []
    for weed in weeds:
        shared += weed & seen
        seen |= weed
    assert sorted(centers(of_class(root, "interchange"))) == sorted(set(shared))
    middles = [tuple(map(sum, zip(*step))) for line in lines for step in line]
    assert len(set(middles)) == len(middles), "twigs meet between lattice points"


def check_journey(root, lines):
    legs = [walk(leg.get("d")) for leg in of_class(root, "leg")]
    assert len(legs) == min(len(lines), 4)
    ends = [lattice(*re.match(r"M(-?\d+) (-?\d+)", end.get("d")).groups())
            for end in root.findall(SVG + "path[@class='end']")]
    assert ends == [legs[0][0], legs[-1][-1]] and ends[0][1] == 0
    changes = centers(root.findall(SVG + "circle[@class='change']"))
    assert changes == [leg[-1] for leg in legs[:-1]] == [leg[0] for leg in legs[1:]]
    assert set(changes) <= set(centers(of_class(root, "interchange")))

    # Follow the card as the beetle would: look up each line in the key, and each station on the map.
    key = [words(block) for block in with_id(root, "notices").findall(SVG + "svg")]
    card = [words(block) for block in with_id(root, "directions").findall(SVG + "svg")]
    stations = [words(block) for block in with_id(root, "names")]
    assert len(card) == len(legs) + 1 and card[-1].startswith("Alight at Open Air.")
    for leg, step in zip(legs, card):
        station, line = re.fullmatch(r"(?:From|At) (.*?), (?:take|change to) the (.*)\.", step).groups()
        assert station in stations
        assert steps(leg) <= lines[key.index(line)], "the beetle leaves its line"


def check_names(root):
    blocks = list(with_id(root, "names"))
    assert len({words(block) for block in blocks}) == len(blocks), "two stations share a name"
    left, top, width, height = map(int, root.get("viewBox").split())
    boxes = []
    for block in blocks:
        x, y, w, h = (int(block.get(name)) for name in ["x", "y", "width", "height"])
        assert left <= x and x + w <= left + width and top <= y and y + h <= top + height
        for row in block:
            assert 0 <= int(row.get("x")) <= w - int(row.get("textLength")) and int(row.get("y")) < h
        boxes.append((x, y, x + w, y + h))
    for a, b in itertools.combinations(boxes, 2):
        assert a[2] < b[0] or b[2] < a[0] or a[3] < b[1] or b[3] < a[1], "two names overlap"


def check(errands, *options):
    print(len(errands), "errands", *options, flush=True)
    root = ElementTree.fromstring(draw(errands, options))
    strokes = [[walk("M" + data) for data in line.get("d").split("M")[1:]]
               for line in of_class(root, "line")]
    assert len(strokes) == len(errands)
    weeds = [set().union(*line) for line in strokes]
    lines = [set().union(*map(steps, line)) for line in strokes]
    check_resting(weeds)
    check_interchanges(root, weeds, lines)
    check_journey(root, lines)
    check_names(root)


if __name__ == "__main__":
    for count in range(1, len(EVERYDAY) + 1):
        check(EVERYDAY[:count], f"--seed={count}")
    for wind, forking, curl in itertools.product([0, 5, 10], repeat=3):
        check(EVERYDAY[:8], f"--wind={wind}", f"--forking={forking}", f"--curl={curl}")
    check(AWKWARD)
    check([f"errand {number}" for number in range(300)])
    assert draw(EVERYDAY, []) == draw(EVERYDAY, [])
