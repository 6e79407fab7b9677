"""Runs the built program, and reads what it prints."""
import json
import os
import re
import subprocess
from collections import namedtuple


def saved(path, texts):
    """Writes the texts to one file, and returns its path."""
    with open(path, "w") as file:
        file.writelines(texts)
    return path


def report(references, predictions, *options, seconds=None):
    """Returns the lines that it prints. Each side is some crystals, or the path of a file or a folder."""
    paths = [
        side if isinstance(side, str) else saved(name, (json.dumps(crystal) + "\n" for crystal in side))
        for name, side in [("known.jsonl", references), ("predicted.jsonl", predictions)]
    ]
    command = [os.environ["PROGRAM"], *paths, *options]
    done = subprocess.run(command, check=True, stdout=subprocess.PIPE, timeout=seconds)
    return done.stdout.decode().splitlines()


def screen(references, predictions, *options, seconds=None):
    """Like `report`, but returns the entries of --json."""
    entries = [json.loads(line) for line in report(references, predictions, "--json", *options, seconds=seconds)]
    if not isinstance(predictions, str):
        assert [entry["id"] for entry in entries] == [crystal["id"] for crystal in predictions]
    return entries


# Each part is as it's printed. The scale is None without --rescale.
FindingLine = namedtuple("FindingLine", "verdict reference distance strain scale")


def parse_finding(line):
    pattern = r"  (.+) with (.+): atoms within (.+) Å, strain (.+)%(?:, scaled by (.+))?"
    return FindingLine(*re.fullmatch(pattern, line).groups())
