#!/usr/bin/env python3
"""Asks the built program for journeys, and checks each picture against the map with none asked for."""

import random
import re
import xml.etree.ElementTree as ElementTree

import picture
from picture import SVG, discs, of_class, with_id, words

FIVE = ["go to the post office", "call the dentist", "bank", "buy milk", "dry cleaning"]


def drawn(errands, options):
    return ElementTree.fromstring(picture.draw(errands, options))


def network(root):
    """All that has to stay as it is, whatever journey is asked for."""
    parts = of_class(root, "line") + of_class(root, "interchange") + [with_id(root, "names")]
    return ([ElementTree.tostring(part) for part in parts], picture.bars(root), picture.leaders(root),
            sorted(picture.diamonds(root)))


def notices(root):
    return [words(block) for block in with_id(root, "notices").findall(f"{SVG}g/{SVG}svg")]


def check(errands, plain, options, avoided=()):
    """Returns the picture, and the stations that its card names."""
    options = options + [f"--avoid={name}" for name in avoided]
    print(len(errands), "errands", *options, flush=True)
    printed = picture.draw(errands, options + ["--directions", "-o", "journey.svg"]).decode()
    root = ElementTree.parse("journey.svg").getroot()
    assert network(root) == network(plain), "asking for a journey changed the map"

    twigs = of_class(root, "line")
    colors = [line.get("stroke") for line in twigs]
    names = picture.read_key(root, colors)
    assert notices(root) == ["Closed to beetles." if name in avoided else usual
                             for name, usual in zip(names, notices(plain), strict=True)]
    open_lines = [set() if name in avoided else set().union(*map(picture.steps, picture.strokes_of(line)))
                  for name, line in zip(names, twigs)]
    stations = picture.check_journey(root, open_lines, colors, names)
    picture.check_clearance(root)
    picture.check_highlight(root, colors)
    picture.check_panels(root)
    picture.check_card(root, printed)
    return root, stations


def check_at_random(errands, count, *options):
    rng, plain = random.Random(len(errands)), drawn(errands, options)
    stations = [words(block) for block in with_id(plain, "names")]
    for number in range(count):
        start, end = rng.sample(stations, 2)
        asked = [*options, f"--from={start}", f"--to={end}"] + ["--hurry"] * (number % 2)
        root, named = check(errands, plain, asked)
        assert [station.names for station in named[:2]] == [re.escape(end), re.escape(start)]


if __name__ == "__main__":
    plain = drawn(FIVE, [])
    root, named = check(FIVE, plain, ["--from", "Open Air", "--to", "Bank", "--hurry"])
    first, second = map(picture.pixel, picture.centers(discs(root, "change")))
    teapot = next(block for block in with_id(root, "names") if words(block) == "Teapot End")
    assert picture.gap(first, picture.box(teapot)) <= 12
    check(FIVE, plain, ["--from", "Kettle Circus"], ["Call Dentist", "Dry Cleaning"])
    check(FIVE, plain, ["--from", "Open Air", "--to", "Doormat"])

    check_at_random(["W" * 20], 4)
    check_at_random(FIVE, 20)
    check_at_random(picture.AWKWARD, 10)
    check_at_random(["W" * 20] * 40, 12, "--forking=10", "--wind=10")
