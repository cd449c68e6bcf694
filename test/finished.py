#!/usr/bin/env python3
"""Finishes errands in the built program, and checks each picture against the whole list's map."""

import itertools
import random

import picture
from journeys import FIVE, drawn, notices
from picture import of_class, with_id, words


def lines(root):
    """Returns each line's color, notice and strokes by its name, in the key's order."""
    twigs = of_class(root, "line")
    colors = [line.get("stroke") for line in twigs]
    return dict(zip(picture.read_key(root, colors),
                    zip(colors, notices(root), map(picture.strokes_of, twigs), strict=True)))


def shapes(strokes):
    """Returns the strokes from a root at the origin, each of the eight ways up."""
    x0, y0 = strokes[0][0]
    rooted = [[(x - x0, y - y0) for x, y in stroke] for stroke in strokes]
    return [[[(across * at[first], up * at[1 - first]) for at in stroke] for stroke in rooted]
            for across, up, first in itertools.product([1, -1], [1, -1], [0, 1])]


def is_in_one_piece(weeds):
    reached = set(weeds[0])
    for _ in weeds:
        reached = reached.union(*(weed for weed in weeds if weed & reached))
    return all(weed <= reached for weed in weeds)


def check(errands, whole, done, *options):
    """Returns the picture, and the names of the lines that moved."""
    root = picture.check(errands, *options, done=done)
    before, after = lines(whole), lines(root)
    assert list(after) == [name for name in before if name not in done]
    assert is_in_one_piece([set().union(*strokes) for _, _, strokes in after.values()])
    for name, (color, notice, strokes) in after.items():
        assert (color, notice) == before[name][:2], f"{name} has another color or notice"
        assert shapes(strokes)[0] in shapes(before[name][2]), f"{name} has another shape"

    texts = [words(block) for part in ["names", "notices", "directions"]
             for block in with_id(root, part).findall(picture.SVG + "svg")]
    for name in done:
        assert not any(f" {name} " in f" {text} " for text in texts), f"{name} is still named"
        assert all(part.get("stroke") != before[name][0] for part in root.iter()), f"{name} is still drawn"
    return root, [name for name in after if after[name] != before[name]]


def check_at_random(count, tries, *options):
    rng, errands = random.Random(count), [f"job {number}" for number in range(count)]
    whole = drawn(errands, options)
    for _ in range(tries):
        check(errands, whole, rng.sample(list(lines(whole)), rng.randrange(1, count)), *options)


if __name__ == "__main__":
    whole = drawn(FIVE, [])
    root, moved = check(FIVE, whole, ["Buy Milk"])
    assert moved == [] and len(of_class(root, "interchange")) == 9
    for size in range(1, len(FIVE)):
        for done in itertools.combinations(lines(whole), size):
            check(FIVE, whole, done)

    check_at_random(12, 8, "--wind=0", "--forking=10", "--curl=10")
    check_at_random(24, 8, "--wind=10", "--forking=0")
    check_at_random(100, 2)

    # What's left buries the only line that's three changes away, so the beetle climbs on.
    jobs, options = [f"job {number}" for number in range(12)], ["--seed=2558", "--wind=0", "--forking=10", "--curl=10"]
    root, _ = check(jobs, drawn(jobs, options), ["Job 0"], *options)
    assert len(of_class(root, "leg")) == 5
