#!/usr/bin/env python3
"""Measures how curly the built program's twigs are at each --curl, over many weeds."""

from program import draw
from svg import read_lines

ERRANDS = [f"job {number}" for number in range(25)]
HEADINGS = [(1, 0), (1, 1), (0, 1), (-1, 1), (-1, 0), (-1, -1), (0, -1), (1, -1)]


def turns(stroke):
    """Returns how far a stroke turns at each point between its ends, in eighths of a circle."""
    headings = [HEADINGS.index((b[0] - a[0], b[1] - a[1])) for a, b in zip(stroke, stroke[1:])]
    return [(after - before + 4) % 8 - 4 for before, after in zip(headings, headings[1:])]


def curliness(*options):
    """Returns the bends for each step of twig, and how far a weed's curliest stroke winds round."""
    lines = [line for seed in range(6) for line in read_lines(draw(ERRANDS, [f"--seed={seed}", *options]))]
    weeds = [line.strokes for line in lines]
    bends = sum(len({to for stroke in weed for to, turn in zip(stroke[2:], turns(stroke)) if turn})
                for weed in weeds)
    steps = sum(len(line.steps) for line in lines)
    winding = sum(max(abs(sum(turns(stroke))) for stroke in weed) for weed in weeds)
    print(*options, f"{bends / steps:.3f} bends a step, winding {winding / len(weeds):.1f}", flush=True)
    return bends / steps, winding / len(weeds)


if __name__ == "__main__":
    for options in [[], ["--forking=0", "--wind=0"], ["--forking=10", "--wind=10"]]:
        bends, winding = zip(*(curliness(f"--curl={curl}", *options) for curl in range(5, 11)))
        for measure in [bends, winding]:
            assert all(above > below * 1.01 for below, above in zip(measure, measure[1:])), "a step is dead"
        assert bends[-1] > bends[0] * 1.1 and winding[-1] > winding[0] * 1.3, "10 is hardly curlier than 5"
