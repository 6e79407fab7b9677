#!/usr/bin/env python3
"""Times --rescale on crystals in a vacuum, whose atoms are squeezed together at a solid's volume."""
import random
import sys

sys.dont_write_bytecode = True
from crystals import screen, sheet

# Each run takes under a second, on a machine with nothing else to do.
SECONDS = 20


def diamond(name, half):
    cell = [[0, half, half], [half, 0, half], [half, half, 0]]
    return {"id": name, "cell": cell, "atoms": [["C", 0, 0, 0], ["C", 0.25, 0.25, 0.25]]}


rng = random.Random(1)
whole = sheet("sheet", 12, 20, lambda: (rng.uniform(-3e-4, 3e-4), rng.uniform(-3e-4, 3e-4), 0))
diamonds = [diamond(f"diamond {n}", 1.785 - n / 1000) for n in range(100)]
[entry] = screen(diamonds, [{**whole, "atoms": whole["atoms"][1:]}], "--rescale", seconds=SECONDS)
assert (entry["verdict"], entry["compared"], entry["search_complete"]) == ("no match found", 100, True)
