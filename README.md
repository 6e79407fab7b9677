# Is This Crystal New

`crystal-new` says which predicted crystal structures are already in a reference collection. It
sees through a shifted origin, reordered atoms, other axes, a turned cell and a repeated cell.

    stet build -o tmp/crystal-new
    tmp/crystal-new examples/known.jsonl examples/predicted.jsonl

```
run-1 (ClNa): match
  match with rock salt: atoms within 0.011 Å, strain 0.89%
    axes (a, b, c) -> (a-b+c, -a+b+c, -a-b+c), shift (-0.1000, 0.0000, 0.4980), 8 pairs
run-2 (BaO3Ti): near match
  near match with cubic perovskite: atoms within 0.140 Å, strain 5.00%
    axes (a, b, c) -> (a, b, c), shift (0.0000, 0.0000, 0.0050), 5 pairs
run-3 (Cu): no match found (compared with 1 reference)
run-4 (ClCs): no match found (no reference has this composition)
crystal-new: 1 matched, 1 nearly matched, 2 with no match found
```

The first argument is the collection, and the rest are predictions. Each is a file or a folder.

| Option | Default | Meaning |
|-|-|-|
| `--tolerance` | 0.1 | How far any atom may be from its partner, in Å |
| `--strain` | 3 | How much the cell may stretch, in any direction, in percent |
| `--near` | 3 | A near match is within this many times both of those |
| `--max-repeat` | 8 | How many of one crystal's smallest cells may make up the other's |
| `--pairs` | | List which atom is paired with which |
| `--json` | | Print a line of JSON for each prediction, with its pairs |

The exit code is 0 if everything was screened, whatever the verdicts, and 1 if some predictions
couldn't be read. It's 2 for a wrong option, or a collection that's empty or can't all be read, and
then nothing is screened. It's 3 if the report couldn't be written.

## Input

A file is either a VASP 5 or 6 POSCAR or CONTCAR, or JSON Lines with a structure on each line. The
cell's rows are its axes in Å, and positions are fractional. Other fields are ignored.

    {"id": "CsCl", "cell": [[4.12,0,0], [0,4.12,0], [0,0,4.12]], "atoms": [["Cs",0,0,0], ["Cl",0.5,0.5,0.5]]}

## Reading a transformation

`axes (…) -> (…)` gives new axes for the prediction and for the reference, each in terms of its own
cell. They make two repeated cells of nearly the same shape. A pair such as `Na 7 -> 0-a+c` names an
atom of each, counting from 0, and the whole cells to add to its position. With rows as vectors, and
the names that `--json` uses:

    (position + predicted_cell) · inverse(predicted_axes) + shift
      ≈ (partner's position + reference_cell) · inverse(reference_axes)

The difference is measured in Å in the reference's repeated cell.

## How far the search goes

Only references with the same formula, and a volume per atom that the strain could reach, are
compared. Each crystal is divided into the smallest cells that it repeats, exactly and to within
the tolerances. Two such cells are lined up in every way that the strain allows, if one has the
atoms of at most `--max-repeat` of the other. So a plain repeat is found however large it is.

"No match found" isn't a proof that a crystal is new. The search can miss a pairing where atoms of
one element are within about four times the distance that's allowed, which by default is 0.4 Å for
a match and 1.2 Å for a near match. It says so if it gives up on a needle-shaped cell.

On four cores, 10,000 predictions against 150,000 references take about 5 seconds. Two highly
symmetric cells of 1,000 atoms each can take 10 seconds, and the loosest options are far slower.

## What's proved, checked and tested

**Proved,** for each comparison of two structures that finishes:
- A match or a near match has exactly the same ratio of elements.
- Reordering either structure's atoms, or shifting its origin, doesn't change the verdict. This is
  about coordinates as they were read, to 15 decimal places.

**Checked on every match,** with a proof that the check can't be skipped: the transformation pairs
every atom of the two repeated cells once, element for element, within the tolerance and the strain,
give or take a millionth for rounding. If the check failed, the program would stop.

**Only tested:** that the search finds the matches that exist, narrowing by formula and volume, the
arithmetic of distances, strains and repeated cells that the check relies on, reading files, and
printing. A script rechecks the printed transformations with arithmetic of its own.
