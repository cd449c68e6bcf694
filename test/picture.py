#!/usr/bin/env python3
"""Has the built program draw everyday, awkward and large lists, and makes every check on each map."""

import itertools

from checks import check_map
from program import AWKWARD, EVERYDAY, LONG, run

if __name__ == "__main__":
    for count in range(1, len(EVERYDAY) + 1):
        check_map(EVERYDAY[:count], f"--seed={count}")
    for wind, forking, curl in itertools.product([0, 5, 10], repeat=3):
        check_map(EVERYDAY[:8], f"--wind={wind}", f"--forking={forking}", f"--curl={curl}")
    check_map(AWKWARD)
    check_map(["bank", "BANK", "BANK TOMORROW", "DOORMAT", "OPEN AIR", "DITHER CROSS", "straße", "STRASSE"])
    for errand in AWKWARD + LONG + ["स्त्री" * 20]:  # Alone, each has the narrowest sheet.
        check_map([errand])
    check_map(LONG * 10, "--forking=10")
    check_map(EVERYDAY[:4], "--seed=21")  # A name once covered the edge of a numbered ring.
    check_map(EVERYDAY[:4], "--seed=15")  # A stop's mark once poked into a name.
    check_map(EVERYDAY[:4], "--seed=382")  # A thin line once ran through a name.
    assert run(["bank", "\u200d"], []) == run(["bank"], [])
    check_map([f"errand {number}" for number in range(300)])
    assert run(EVERYDAY, []) == run(EVERYDAY, [])
