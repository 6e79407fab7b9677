#!/usr/bin/env python3
"""Matches the longest, flattest and most sheared cells that can be read, where floats are worst."""
import math
import random
import sys

sys.dont_write_bytecode = True
from arithmetic import apply, determinant, times
from crystals import disguised, random_crystal, resized
from program import screen
from recheck import check_finding

rng = random.Random(3)


def can_be_read(cell):
    lengths = [math.hypot(*axis) for axis in cell]
    return max(lengths) < 10_000 and abs(determinant(cell)) > 1.01e-5 * math.prod(lengths)


def sheared(crystal):
    """Adds one axis to another for as long as the cell can be read, and scatters the atoms."""
    for _ in range(40):
        (row, column), count = rng.sample(range(3), 2), rng.choice([-1, 1]) * round(10 ** rng.uniform(0, 3))
        shear, back = ([[int(i == j) for j in range(3)] for i in range(3)] for _ in range(2))
        shear[row][column], back[row][column] = count, -count
        if can_be_read(times(shear, crystal["cell"])):
            atoms = [[atom[0]] + [n % 1 for n in apply(atom[1:], back)] for atom in crystal["atoms"]]
            crystal = {**crystal, "cell": times(shear, crystal["cell"]), "atoms": atoms}
    atoms = [[atom[0]] + [n % 1 + rng.randint(-999, 999) for n in atom[1:]] for atom in crystal["atoms"]]
    return {**crystal, "atoms": atoms}


symbols = "H Li Be B C N O F Na Mg Al Si P S Cl K Ca Sc Ti V Cr Mn Fe Co Ni Cu Zn Ga Ge As".split()
originals = []
for n in range(600):
    crystal = random_crystal(rng, f"known-{n}", rng.sample(symbols, 4))
    size = 10 ** rng.uniform(0, 3.3)
    scales = [max(1, size / 10 ** rng.uniform(0, 2)) for _ in range(3)]
    originals.append({**crystal, "cell": [[n * scale for n in axis] for axis, scale in zip(crystal["cell"], scales)]})

references = {crystal["id"]: sheared(crystal) for crystal in originals}
predictions = [sheared(disguised(rng, crystal, 0.09)) for crystal in originals]
for crystal, entry in zip(predictions, screen(references.values(), predictions)):
    assert entry["verdict"] == "match" and entry["findings"][0]["reference"] == entry["id"], entry
    check_finding(crystal, references[entry["id"]], entry["findings"][0])

# Each prediction is as small as it can be written, or as large.
rescaled = []
for crystal in originals:
    lengths = [math.hypot(*axis) for axis in crystal["cell"]]
    factor = rng.choice([1 / min(lengths), 9_999 / max(lengths)])
    rescaled.append(sheared(resized(disguised(rng, crystal, 0.09), factor)))
for crystal, entry in zip(rescaled, screen(references.values(), rescaled, "--rescale")):
    assert entry["verdict"] == "match" and entry["findings"][0]["reference"] == entry["id"], entry
    check_finding(crystal, references[entry["id"]], entry["findings"][0])
