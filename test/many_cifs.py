#!/usr/bin/env python3
"""Reads a folder of 50,000 CIFs, of which two in seven have 192 operations."""
import os
import random
import sys

sys.dont_write_bytecode = True
from crystals import METALS
from program import saved, screen
from space_groups import GROUPS, cif, in_full, random_site

rng = random.Random(6)
paper = "data_global\n_publ_section_title\n;\nA crystal; its structure\n;\n"
paper += "".join(f"_journal_note_{n} 'note {n}'\n" for n in range(40))

os.mkdir("known")
predictions = []
for n in range(50_000):
    group = list(GROUPS.values())[n % len(GROUPS)]
    is_small = len(group.operations) < 10
    sites = [random_site(rng, symbol, is_small) for symbol in rng.sample(METALS, 2) + ["O", "O"]]
    edge = rng.uniform(7, 12)
    path = saved(f"known/{n}.cif", [paper, cif("it", group, edge, sites)])
    if n % 2500 == 0 and (crystal := in_full(f"{path}:it", group, edge, sites)):
        predictions.append(crystal)

entries = screen("known", predictions, seconds=60)
assert len(entries) == len(predictions) > 5
for entry in entries:
    assert entry["verdict"] == "match" and entry["findings"][0]["reference"] == entry["id"]
