#!/usr/bin/env python3
"""Finishes errands in the built program, and checks each picture against the whole list's map."""

import itertools
import random

import checks
from program import FIVE, draw
from svg import SVG, of_class, read_lines, with_id, words


def by_name(root):
    return {line.name: line for line in read_lines(root)}


def draw_whole(errands, options):
    """Returns the whole list's lines, by name."""
    root = draw(errands, options)
    checks.check_key(root, read_lines(root))
    return by_name(root)


def shapes(strokes):
    """Returns the strokes from a root at the origin, each of the eight ways up."""
    x0, y0 = strokes[0][0]
    rooted = [[(x - x0, y - y0) for x, y in stroke] for stroke in strokes]
    return [[[(across * at[first], up * at[1 - first]) for at in stroke] for stroke in rooted]
            for across, up, first in itertools.product([1, -1], [1, -1], [0, 1])]


def is_in_one_piece(weeds):
    reached = set(weeds[0])
    for _ in weeds:
        reached = reached.union(*(weed for weed in weeds if weed & reached))
    return all(weed <= reached for weed in weeds)


def check(errands, before, done, *options):
    """Returns the picture, and the names of the lines that moved."""
    root = checks.check_map(errands, *options, done=done)
    after = by_name(root)
    assert list(after) == [name for name in before if name not in done]
    assert is_in_one_piece([line.knots for line in after.values()])
    for name, line in after.items():
        was = before[name]
        assert (line.color, line.notice) == (was.color, was.notice), f"{name} has another color or notice"
        assert shapes(line.strokes)[0] in shapes(was.strokes), f"{name} has another shape"

    texts = [words(block) for part in ["names", "notices", "directions"]
             for block in with_id(root, part).findall(SVG + "svg")]
    for name in done:
        assert not any(f" {name} " in f" {text} " for text in texts), f"{name} is still named"
        assert all(part.get("stroke") != before[name].color for part in root.iter()), f"{name} is still drawn"
    return root, [name for name in after if after[name] != before[name]]


def check_at_random(count, tries, *options):
    rng, errands = random.Random(count), [f"job {number}" for number in range(count)]
    whole = draw_whole(errands, options)
    for _ in range(tries):
        check(errands, whole, rng.sample(list(whole), rng.randrange(1, count)), *options)


if __name__ == "__main__":
    whole = draw_whole(FIVE, [])
    root, moved = check(FIVE, whole, ["Buy Milk"])
    assert moved == [] and len(of_class(root, "interchange")) == 9
    for size in range(1, len(FIVE)):
        for done in itertools.combinations(whole, size):
            check(FIVE, whole, done)

    check_at_random(12, 8, "--wind=0", "--forking=10", "--curl=10")
    check_at_random(24, 8, "--wind=10", "--forking=0")
    check_at_random(100, 2)

    # What's left buries the only line that's three changes away, so the beetle climbs on.
    jobs, options = [f"job {number}" for number in range(12)], ["--seed=2558", "--wind=0", "--forking=10", "--curl=10"]
    root, _ = check(jobs, draw_whole(jobs, options), ["Job 0"], *options)
    assert len(of_class(root, "leg")) == 5
