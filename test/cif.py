#!/usr/bin/env python3
"""Checks CIFs of real space groups against their atoms in full, which are worked out here."""
import random
import sys

sys.dont_write_bytecode = True
from crystals import disguised, strained
from program import saved, screen
from recheck import check_finding
from space_groups import GROUPS, cif, in_full, random_site

rng = random.Random(5)
plain, shuffled, ordered, disordered = [], [], {}, []
for n in range(70):
    group = list(GROUPS.values())[n % len(GROUPS)]
    is_small = len(group.operations) < 100
    edge = rng.uniform(6, 9)
    symbols = rng.sample(["Mg", "Al", "Si", "O"], 2)
    sites = [random_site(rng, symbol, is_small and rng.random() < 0.3) for symbol in symbols]
    plain.append(cif(n, group, edge, sites))
    shuffled.append(cif(n, group, edge, sites[::-1], rng.sample(group.lines, len(group.lines))))
    name = f"known.cif:{n}"
    if crystal := in_full(name, group, edge, sites):
        ordered[name] = crystal
    else:
        disordered.append((name, set(symbols)))
assert len(ordered) > 30 and len(disordered) > 10


def verdicts(entries):
    return [
        (entry["same_composition"], sorted((one["reference"], one["verdict"]) for one in entry["findings"]))
        for entry in entries
    ]


predictions = [
    strained(rng, disguised(rng, crystal, noise), noise / 2) for crystal in ordered.values() for noise in [0, 0.2]
]
expected = screen(ordered.values(), predictions)
assert {entry["verdict"] for entry in expected} == {"match", "near match", "no match found"}
assert verdicts(screen(saved("known.cif", shuffled), predictions)) == verdicts(expected)

entries = screen(saved("known.cif", plain), predictions)
assert verdicts(entries) == verdicts(expected)
for predicted, entry in zip(predictions, entries):
    elements = {atom[0] for atom in predicted["atoms"]}
    assert entry["disordered"] == [name for name, symbols in disordered if symbols == elements]

    # This only holds if each atom has the number and the position that README.md gives it.
    for finding in entry["findings"]:
        check_finding(predicted, ordered[finding["reference"]], finding)

# The same holds when the CIFs are the predictions.
readable = [block for n, block in enumerate(shuffled) if f"known.cif:{n}" in ordered]
as_predictions = screen(predictions, saved("known.cif", readable))
assert verdicts(as_predictions) == verdicts(screen(predictions, list(ordered.values())))
