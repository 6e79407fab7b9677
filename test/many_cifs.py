#!/usr/bin/env python3
"""Reads a folder of 50,000 CIFs, of which two in seven have 192 operations."""
import json
import os
import random
import sys

sys.dont_write_bytecode = True
from program import run
from space_groups import GROUPS, cif, in_full, random_site

rng = random.Random(6)
metals = "Li Na K Mg Ca Sr Ba Ti Zr V Nb Cr Mn Fe Co Ni Cu Zn Al Ga".split()
paper = "data_global\n_publ_section_title\n;\nA crystal; its structure\n;\n"
paper += "".join(f"_journal_note_{n} 'note {n}'\n" for n in range(40))

os.mkdir("known")
predictions = []
for n in range(50_000):
    group = list(GROUPS.values())[n % len(GROUPS)]
    is_small = len(group.operations) < 10
    sites = [random_site(rng, symbol, is_small) for symbol in rng.sample(metals, 2) + ["O", "O"]]
    edge = rng.uniform(7, 12)
    with open(f"known/{n}.cif", "w") as file:
        file.write(paper + cif("it", group, edge, sites))
    if n % 2500 == 0 and (crystal := in_full(f"known/{n}.cif:it", group, edge, sites)):
        predictions.append(crystal)

with open("predicted.jsonl", "w") as file:
    file.writelines(json.dumps(crystal) + "\n" for crystal in predictions)
entries = [json.loads(line) for line in run("known", "predicted.jsonl", "--json", seconds=60)]
assert len(entries) == len(predictions) > 5
for entry in entries:
    assert entry["verdict"] == "match" and entry["findings"][0]["reference"] == entry["id"]
