#!/usr/bin/env python3
"""Checks that the report for people says what the JSON does, which another script rechecks."""
import random
import re
import sys

sys.dont_write_bytecode = True
from crystals import disguised, random_axes, random_crystal, repeated, strained
from program import parse_finding, report, screen


def steps(text):
    """Reads a sum such as 2a-c."""
    terms = re.findall(r"([+-]?)(\d*)([abc])", text)
    assert "".join(map("".join, terms)) == text
    counts = {axis: int(sign + (count or "1")) for sign, count, axis in terms}
    return [counts.get(axis, 0) for axis in "abc"]


def is_rounded(text, number, places):
    return abs(float(text) - number) <= 0.5 / 10**places + 1e-12


def check_lines(lines, predicted, finding):
    printed = parse_finding(next(lines))
    assert (printed.verdict, printed.reference, printed.scale) == (finding["verdict"], finding["reference"], None)
    assert is_rounded(printed.distance, finding["distance"], 3)
    assert is_rounded(printed.strain, finding["strain_percent"], 2)

    ours, theirs, shift, count = re.fullmatch(
        r"    axes \((.+)\) -> \((.+)\), shift \((.+)\), (\d+) pairs", next(lines)
    ).groups()
    assert [steps(axis) for axis in ours.split(", ")] == finding["predicted_axes"]
    assert [steps(axis) for axis in theirs.split(", ")] == finding["reference_axes"]
    assert [is_rounded(text, n, 4) for text, n in zip(shift.split(", "), finding["shift"])] == [True] * 3
    assert int(count) == len(finding["pairs"])

    for pair in finding["pairs"]:
        symbol, atom, cell, partner, partner_cell = re.fullmatch(
            r"      (\w+) (\d+)(.*) -> (\d+)(.*)", next(lines)
        ).groups()
        assert symbol == predicted["atoms"][pair["predicted"]][0]
        assert (int(atom), steps(cell)) == (pair["predicted"], pair["predicted_cell"])
        assert (int(partner), steps(partner_cell)) == (pair["reference"], pair["reference_cell"])


rng = random.Random(4)
originals = [random_crystal(rng, "", ["Si", "O", "O"] * rng.randint(1, 2)) for _ in range(20)]


def copies(name, count):
    for n, crystal in enumerate(originals * count):
        copy = disguised(rng, repeated(crystal, random_axes(rng, 3)), rng.uniform(0, 0.2))
        yield {**strained(rng, copy, rng.uniform(0, 0.08)), "id": f"{name}-{n}"}


predictions = list(copies("run", 5))
references = list(copies("known", 3))
entries = screen(references, predictions)
assert {entry["verdict"] for entry in entries} == {"match", "near match", "no match found"}

lines = iter(report(references, predictions, "--pairs"))
for predicted, entry in zip(predictions, entries):
    verdicts = [finding["verdict"] for finding in entry["findings"]] + ["no match found"]
    assert entry["verdict"] == min(verdicts) == verdicts[0]
    heading = re.fullmatch(r"(.+) \(O2Si\): ([a-z ]+)( \(.+\))?", next(lines))
    assert heading.group(1, 2) == (entry["id"], entry["verdict"])
    for finding in entry["findings"]:
        check_lines(lines, predicted, finding)
assert next(lines, None) is None
