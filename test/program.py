"""Runs the built program, and reads what it prints."""
import json
import os
import subprocess


def run(*arguments, seconds=None):
    command = [os.environ["PROGRAM"], *arguments]
    done = subprocess.run(command, check=True, stdout=subprocess.PIPE, timeout=seconds)
    return done.stdout.decode().splitlines()


def screen(references, predictions, *options, seconds=None):
    """Runs the built program, and returns its entries."""
    for name, crystals in [("known.jsonl", references), ("predicted.jsonl", predictions)]:
        with open(name, "w") as file:
            file.writelines(json.dumps(crystal) + "\n" for crystal in crystals)
    lines = run("known.jsonl", "predicted.jsonl", "--json", *options, seconds=seconds)
    entries = [json.loads(line) for line in lines]
    assert [entry["id"] for entry in entries] == [crystal["id"] for crystal in predictions]
    return entries
