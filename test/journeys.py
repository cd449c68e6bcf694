#!/usr/bin/env python3
"""Asks the built program for journeys, and checks each picture against the map with none asked for."""

import random
import re
import xml.etree.ElementTree as ElementTree

import checks
from program import AWKWARD, FIVE, draw, run
from svg import (bars, box, centers, diamonds, discs, gap, leaders, of_class, pixel, read_lines, with_id,
                 words)


def network(root):
    """All that has to stay as it is, whatever journey is asked for."""
    parts = of_class(root, "line") + of_class(root, "interchange") + [with_id(root, "names")]
    return [ElementTree.tostring(part) for part in parts], bars(root), leaders(root), sorted(diamonds(root))


def check(errands, plain, options, avoided=()):
    """Returns the picture, and the stations that its card names."""
    options = options + [f"--avoid={name}" for name in avoided]
    print(len(errands), "errands", *options, flush=True)
    printed = run(errands, options + ["--directions", "-o", "journey.svg"]).decode()
    root = ElementTree.parse("journey.svg").getroot()
    assert network(root) == network(plain), "asking for a journey changed the map"

    lines = read_lines(root)
    checks.check_key(root, lines)
    for line, usual in zip(lines, read_lines(plain), strict=True):
        assert line.notice == ("Closed to beetles." if line.name in avoided else usual.notice)
    stations = checks.check_journey(root, [line for line in lines if line.name not in avoided])
    checks.check_clearance(root)
    checks.check_highlight(root, lines)
    checks.check_panels(root)
    checks.check_card(root, printed)
    return root, stations


def check_at_random(errands, count, *options):
    rng, plain = random.Random(len(errands)), draw(errands, options)
    stations = [words(block) for block in with_id(plain, "names")]
    for number in range(count):
        start, end = rng.sample(stations, 2)
        asked = [*options, f"--from={start}", f"--to={end}"] + ["--hurry"] * (number % 2)
        root, named = check(errands, plain, asked)
        assert [station.names for station in named[:2]] == [re.escape(end), re.escape(start)]


if __name__ == "__main__":
    plain = draw(FIVE, [])
    root, named = check(FIVE, plain, ["--from", "Open Air", "--to", "Bank", "--hurry"])
    first, second = map(pixel, centers(discs(root, "change")))
    teapot = next(block for block in with_id(root, "names") if words(block) == "Teapot End")
    assert gap(first, box(teapot)) <= 12
    check(FIVE, plain, ["--from", "Kettle Circus"], ["Call Dentist", "Dry Cleaning"])
    check(FIVE, plain, ["--from", "Open Air", "--to", "Doormat"])

    check_at_random(["W" * 20], 4)
    check_at_random(FIVE, 20)
    check_at_random(AWKWARD, 10)
    check_at_random(["W" * 20] * 40, 12, "--forking=10", "--wind=10")
