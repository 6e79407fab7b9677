#!/usr/bin/env python3
"""Runs the built program on large hydrides, and on atoms that can be paired in too many ways."""
import random
import sys

sys.dont_write_bytecode = True
from crystals import disguised, random_crystal, repeated
from program import report, screen
from recheck import check_finding

rng = random.Random(5)
chain = [["H", n / 4, 0.3, 0.4] for n in range(4)]
hydride = {
    "id": "hydride",
    "cell": [[4, 0, 0], [0, 4.6, 0], [0, 0, 5.3]],
    "atoms": [["La", 0, 0, 0], *chain, ["H", 0.3, 0.7, 0.2]],
}
moved = {**hydride, "atoms": [["La", 0.14, 0, 0], *hydride["atoms"][1:]]}

# The noise adds up to 0.01 to the 0.28 angstroms that the lanthanum's move leaves.
block = [[5, 0, 0], [0, 5, 0], [0, 0, 6]]
predicted = disguised(rng, repeated(moved, block), 0.005)
for reference in [hydride, disguised(rng, repeated(hydride, block), 0.005)]:
    [entry] = screen([reference], [predicted])
    assert entry["verdict"] == "near match" and entry["search_complete"]
    assert 0.28 <= entry["findings"][0]["distance"] <= 0.2905
    check_finding(predicted, reference, entry["findings"][0])

# At this tolerance, each hydrogen atom of two unrelated cells has dozens of possible partners.
cube = [[6, 0, 0], [0, 6, 0], [0, 0, 6]]
known, predicted = ({**random_crystal(rng, name, ["La"] + ["H"] * 100), "cell": cube} for name in ["known", "predicted"])
lines = report([known], [predicted], "--tolerance", "1", seconds=120)
assert lines[0] == "predicted (H100La): near match"
assert lines[3:] == ["  the search was cut short: some atoms can be paired in too many ways to try"]
