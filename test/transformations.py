#!/usr/bin/env python3
"""Disguises known crystals, and checks what the built program prints with separate arithmetic."""
import random
import sys

sys.dont_write_bytecode = True
from crystals import disguised, random_axes, random_crystal, repeated, strained
from program import screen
from recheck import check_finding

rng = random.Random(1)
originals = [
    random_crystal(rng, f"known-{n}", ["Si", "O", "O"] * rng.randint(1, 3)) for n in range(60)
]
references = {c["id"]: disguised(rng, repeated(c, random_axes(rng, 4))) for c in originals}

cases = []
for original in originals:
    for noise, verdicts in [(0, ["match"]), (0.1, ["match"]), (0.3, ["match", "near match"])]:
        copy = disguised(rng, repeated(original, random_axes(rng, 12)), noise)
        cases.append(({**copy, "id": f"copy-{len(cases)}"}, original["id"], verdicts))
    for strain, verdicts in [(0.03, ["match"]), (0.09, ["match", "near match"])]:
        copy = strained(rng, disguised(rng, repeated(original, random_axes(rng, 12)), 0.1), strain)
        cases.append(({**copy, "id": f"copy-{len(cases)}"}, original["id"], verdicts))

entries = screen(references.values(), [copy for copy, _, _ in cases])
for (copy, source, verdicts), entry in zip(cases, entries):
    found = {finding["reference"]: finding["verdict"] for finding in entry["findings"]}
    assert found.get(source) in verdicts, (entry["id"], source, found)
    for finding in entry["findings"]:
        check_finding(copy, references[finding["reference"]], finding)

strangers = [random_crystal(rng, f"new-{n}", ["Si", "O", "O"] * 2) for n in range(60)]
assert all(entry["verdict"] == "no match found" for entry in screen(references.values(), strangers))
