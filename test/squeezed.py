#!/usr/bin/env python3
"""Times --rescale on crystals in a vacuum, whose atoms are squeezed together at a solid's volume."""
import random
import sys

sys.dont_write_bytecode = True
from crystals import disguised, random_axes, random_crystal, repeated, resized, sheet
from program import screen
from recheck import check_finding

# Each run takes under a second, on a machine with nothing else to do.
SECONDS = 20


def diamond(name, half):
    cell = [[0, half, half], [half, 0, half], [half, half, 0]]
    return {"id": name, "cell": cell, "atoms": [["C", 0, 0, 0], ["C", 0.25, 0.25, 0.25]]}


rng = random.Random(1)
whole = sheet("sheet", 12, 20, lambda: (rng.uniform(-3e-4, 3e-4), rng.uniform(-3e-4, 3e-4), 0))
diamonds = [diamond(f"diamond {n}", 1.785 - n / 1000) for n in range(100)]
[entry] = screen(diamonds, [{**whole, "atoms": whole["atoms"][1:]}], "--rescale", seconds=SECONDS)
assert (entry["verdict"], entry["compared"], entry["search_complete"]) == ("no match found", 100, True)


def cut_out(crystal, widths):
    """Keeps the atoms within these fractions of the first two axes, but for one."""
    atoms = [atom for atom in crystal["atoms"] if atom[1] < widths[0] and atom[2] < widths[1]]
    atoms.pop(rng.randrange(len(atoms)))
    return {**crystal, "atoms": atoms}


# A sheet, a ribbon or a flake, however it's written, meets solids and sheets with far less vacuum,
# and then itself.
for widths in [(1, 1), (0.7, 1), (0.7, 0.7)] * 2:
    height = rng.uniform(12, 50)
    original = cut_out(sheet("itself", rng.randint(12, 16), height), widths)
    predicted = disguised(rng, repeated(original, random_axes(rng, 1)), 0.02)
    others = [diamonds[0], sheet("stack", 1, 3.35), sheet("thin", 2, height / 3), random_crystal(rng, "glass", "C" * 24)]
    references = [resized(other, rng.uniform(0.9, 1.1)) for other in others * 25] + [resized(original, 1.2)]
    [entry] = screen(references, [predicted], "--rescale", seconds=SECONDS)
    [finding] = entry["findings"]
    assert (entry["compared"], entry["search_complete"], finding["reference"]) == (101, True, "itself")
    check_finding(predicted, references[-1], finding)
