#!/usr/bin/env python3
"""Runs the built program on a large collection, and on cells with a thousand atoms."""
import random
import sys

sys.dont_write_bytecode = True
from crystals import METALS, disguised, random_crystal, repeated, resized
from program import screen
from recheck import check_finding

rng = random.Random(2)
collection = [
    random_crystal(rng, f"known-{n}", (rng.sample(METALS, 2) + ["O"] * 3) * rng.choice([1, 2, 4]))
    for n in range(30_000)
]
doubled = [[1, 1, 0], [-1, 1, 0], [0, 0, 1]]
predictions = [disguised(rng, repeated(crystal, doubled), 0.05) for crystal in collection[:2000]]
for entry in screen(collection, predictions):
    assert entry["verdict"] == "match" and entry["findings"][0]["reference"] == entry["id"]

swollen = [resized(crystal, 1.3) for crystal in predictions[:500]]
for entry in screen(collection, swollen, "--rescale"):
    assert entry["verdict"] == "match" and entry["findings"][0]["reference"] == entry["id"]

copper = {
    "id": "copper",
    "cell": [[0, 1.8, 1.8], [1.8, 0, 1.8], [1.8, 1.8, 0]],
    "atoms": [["Cu", 0, 0, 0]],
}
block = repeated(copper, [[10, 0, 0], [0, 10, 0], [0, 0, 10]])
column = repeated(copper, [[1, 0, 0], [0, 1, 0], [0, 0, 1000]])
with_vacancy = {**block, "atoms": block["atoms"][1:]}
predictions = [disguised(rng, crystal, 0.09) for crystal in [block, column, with_vacancy]]
entries = screen([copper], predictions)
assert [entry["verdict"] for entry in entries] == ["match", "match", "no match found"]
for crystal, entry in zip(predictions[:2], entries):
    check_finding(crystal, copper, entry["findings"][0])

shrunken = resized(predictions[0], 0.1)
[entry] = screen([resized(copper, 0.9), copper], [shrunken], "--rescale")
assert [round(finding["scale"], 9) for finding in entry["findings"]] == [9, 10]
check_finding(shrunken, copper, entry["findings"][1])

# A cell that was written in nanometers is a thousand times too dense to be worth a look.
carbon = random_crystal(rng, "carbon", ["C"] * 300)
collapsed = {**carbon, "id": "collapsed", "cell": [[n / 10 for n in axis] for axis in carbon["cell"]]}
[entry] = screen([carbon, collapsed], [carbon], seconds=20)
assert (entry["verdict"], entry["same_composition"], entry["compared"]) == ("match", 2, 1)
[entry] = screen([carbon], [collapsed], seconds=20)
assert (entry["verdict"], entry["same_composition"], entry["compared"]) == ("no match found", 1, 0)

# With --rescale it's only ever seen at the reference's size, so it's as quick as any other.
[entry] = screen([carbon], [collapsed], "--rescale", seconds=20)
assert entry["verdict"] == "match" and round(entry["findings"][0]["scale"], 9) == 10
