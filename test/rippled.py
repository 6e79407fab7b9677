#!/usr/bin/env python3
"""Times the built program on rippled sheets, whose vacuum lets the cells fit in thousands of ways."""
import random
import sys

sys.dont_write_bytecode = True
from crystals import disguised, random_axes, repeated, sheet
from program import report, screen
from recheck import check_finding

# Each run takes a second or two, on a machine with nothing else to do.
SECONDS = 30


def rippled(rng, size, height, depth=0.15, symbols="CC"):
    return sheet("sheet", size, height, lambda: (0, 0, rng.uniform(-depth, depth) / height), symbols)


for size, height, distance, transformation in [
    (20, 10, 0.265, "(-b, -a, -c), shift (-0.2500, 0.2000, 0.0004), 800 pairs"),
    (20, 20, 0.265, "(-b, -a, -c), shift (-0.2500, 0.2000, 0.0002), 800 pairs"),
    (20, 50, 0.265, "(-b, -a, -c), shift (-0.2500, 0.2000, 0.0001), 800 pairs"),
    (12, 100, 0.253, "(a, b, -c), shift (0.4167, -0.0833, 0.0001), 288 pairs"),
]:
    known, predicted = (rippled(random.Random(seed), size, height) for seed in [1, 2])
    [entry] = screen([known], [predicted], seconds=SECONDS)
    check_finding(predicted, known, entry["findings"][0])
    assert report([known], [predicted]) == [
        "sheet (C): near match",
        f"  near match with sheet: atoms within {distance} Å, strain 0.00%",
        f"    axes (a, b, c) -> {transformation}",
    ]

# Either sheet may be the smaller or the flat one, and its cell may be written in any way.
rng = random.Random(7)
shapes = [(1, 0), (16, 0), (16, 0.02), (16, 0.14), (8, 0.14)]
for first in shapes:
    for second in shapes:
        height, symbols = rng.uniform(50, 100), rng.choice(["CC", "BN"])
        known, predicted = (rippled(rng, size, height, depth, symbols) for size, depth in [first, second])
        predicted = disguised(rng, repeated(predicted, random_axes(rng, 1)))
        [entry] = screen([known], [predicted], seconds=SECONDS)
        [finding] = entry["findings"]
        assert entry["search_complete"] and finding["distance"] <= first[1] + second[1] + 0.0005
        check_finding(predicted, known, finding)
