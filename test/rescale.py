#!/usr/bin/env python3
"""Rechecks the findings of --rescale with separate arithmetic, and their order as they're printed."""
import random
import sys

sys.dont_write_bytecode = True
from crystals import disguised, random_axes, random_crystal, repeated, resized, strained
from program import parse_finding, report, screen
from recheck import check_finding

rng = random.Random(6)
originals = [random_crystal(rng, "", ["Si", "O", "O"] * rng.randint(1, 2)) for _ in range(12)]

# Each crystal is held at several sizes, some of them twice, and sometimes a little out of shape.
held = []
for source, original in enumerate(originals):
    for size in [0.8, 0.9, 0.9, 1, 1, 1.1, 1.25, 1.25]:
        copy = disguised(rng, repeated(original, random_axes(rng, 3)), rng.choice([0, 0, 0.02]))
        held.append((source, resized(strained(rng, copy, rng.choice([0, 0, 0.0002])), size)))
rng.shuffle(held)
references = [{**crystal, "id": str(at)} for at, (_, crystal) in enumerate(held)]

# Scaling can leave a strain of 4/3 of the one that's put in, and a distance grows with the size.
cases = []
for source, original in enumerate(originals):
    for noise, strain, verdicts in [(0, 0, {"match"}), (0.05, 0.02, {"match"}), (0.2, 0.06, {"match", "near match"})]:
        copy = strained(rng, disguised(rng, repeated(original, random_axes(rng, 4)), noise), strain)
        size = rng.choice([1, 10 ** rng.uniform(-0.5, 2)])
        cases.append(({**resized(copy, size), "id": f"run-{len(cases)}"}, source, verdicts))

predictions = [copy for copy, _, _ in cases]
entries = screen(references, predictions, "--rescale")
lines = iter(line for line in report(references, predictions, "--rescale") if " with " in line)
for (copy, source, verdicts), entry in zip(cases, entries):
    assert entry["compared"] == entry["same_composition"] == len(references)
    found = {int(finding["reference"]): finding["verdict"] for finding in entry["findings"]}
    assert all(found.get(at) in verdicts for at, (kind, _) in enumerate(held) if kind == source), entry["id"]

    ranks = []
    for finding in entry["findings"]:
        at, scale = int(finding["reference"]), finding["scale"]
        check_finding(copy, references[at], finding)
        verdict, name, distance, strain, factor = parse_finding(next(lines))
        assert (verdict, name, factor) == (finding["verdict"], finding["reference"], f"{scale:.4f}")
        ranks.append((verdict != "match", float(distance), float(strain), round(max(scale, 1 / scale), 9), at))
    assert ranks == sorted(ranks), ranks
assert next(lines, None) is None
