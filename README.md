# Is This Crystal New

`crystal-new` tells a materials group which of its predicted crystal structures are already in its
collection of known ones, which are called references. One crystal can be written in many ways, so
the command looks past a shifted origin, reordered atoms, other axes, and a turned or repeated cell.

## Screening predictions

Build the command, and give it the collection and then one or more sets of predictions. Each is a
file or a folder of files, in CIF, POSCAR or JSON Lines.

    stet build -o tmp/crystal-new
    tmp/crystal-new examples/known.jsonl examples/predicted.jsonl

```
run-1 (ClNa): match
  match with rock salt: atoms within 0.011 Å, strain 0.89%
    axes (a, b, c) -> (a-b+c, -a+b+c, -a-b+c), shift (-0.1000, 0.0000, 0.4980), 8 pairs
run-2 (BaO3Ti): near match
  near match with cubic perovskite: atoms within 0.140 Å, strain 5.00%
    axes (a, b, c) -> (a, b, c), shift (0.0000, 0.0000, 0.0050), 5 pairs
run-3 (Cu): no match found (compared with 1 reference)
run-4 (ClCs): no match found (no reference has this composition)
crystal-new: 1 matched, 1 nearly matched, 2 with no match found
```

Each prediction gets a verdict. Below it is a *finding* for every reference that it matches or
nearly matches, with the best first. A finding says how far apart the paired atoms are, how much the
cell is strained, and which transformation lays one crystal over the other. "No match found" doesn't
prove that a crystal is new, because [the search has limits](#how-far-the-search-goes).

| Option | Default | Meaning |
|-|-|-|
| `--tolerance` | 0.1 | How far any atom may be from its partner, in Å |
| `--strain` | 3 | How much the cell may stretch, in any direction, in percent |
| `--near` | 3 | A near match is within this many times both of those |
| `--max-repeat` | 8 | How many of one crystal's smallest cells may make up the other's |
| `--rescale` | | First scale each prediction to each reference's volume per atom |
| `--pairs` | | List which atom is paired with which |
| `--json` | | Print a line of JSON for each prediction, with its pairs |

The summary on the last line goes to standard error, and so do all problems. The exit code is:
- 0 if everything was screened, whatever the verdicts.
- 1 if some predictions couldn't be read. An empty file or folder counts as unreadable.
- 2 if an option is wrong or the collection can't all be read. Nothing is screened then.
- 3 if the report couldn't be written.

## What is proved, and what is only tested

**These rules are proved** for every run that finishes. Turning a file's numbers into a crystal, and
findings into text, are only tested.
- A finding joins its own prediction to a reference with exactly the same ratio of elements.
- Every reference that's close in volume per atom, and that the search would pair with the
  prediction, gets one finding, even if references share a name. With `--rescale`, none is left out
  for its volume, and each is compared at its own factor.
- A finding has a factor with `--rescale`, and never without it.
- Matches come before near matches, and then findings go [by their figures](#the-order-of-findings).
  The verdict is that of the best finding.
- Reordering the atoms or shifting the origin of either crystal changes no verdict, even with
  `--rescale` or in a search that's cut short. Every atom has to move by exactly the same amount as
  it's read, so the proof doesn't cover positions that were rounded after the shift, or a Cartesian
  atom that was wrapped back into the cell. For a CIF, it covers the atoms after they are merged.
- If a CIF block can be read with its sites or operations in two orders, both get the same verdicts,
  and agree on whether atoms are too close together.
- A prediction names exactly the disordered references that were set aside with its elements, in
  order. They are never compared and change no verdict. A prediction is never set aside.
- Each file or folder that's read gives at least one crystal or problem, even if it's empty. So does
  each JSON line that isn't blank, and each CIF block that isn't skipped. The proof counts these
  results, and doesn't show that they are the right ones.
- If reading ends with a problem, the exit code isn't 0, and a collection with one isn't used.
- The screening is given the tolerances, the `--max-repeat` and the `--rescale` that you chose.
- A report that's written in full has one entry for each prediction that was read, in order, made
  from its own findings.

**These rules are checked on every finding,** and it's proved that the check can't be skipped. If it
failed, the program would stop. The figures hold to within a millionth, before they are rounded for
printing. src/soundness.stet states the rules without any of the program's own arithmetic.
- The transformation pairs every atom of the two repeated cells once, element for element, within
  the tolerance and the strain, or within `--near` times those for a near match.
- The finding's distance and strain are those of its transformation.
- With `--rescale`, the factor gives the prediction the reference's volume per atom, and the strain
  is measured after it.

**The rest is only tested.**
- The search finds the matches that exist, and stays within `--max-repeat`. A search that found
  nothing would meet every proof above.
- The pairing is the closest, unless the search was cut short. Tests compare it with every possible
  pairing of up to seven atoms.
- The shortcuts lose no match. They are narrowing by volume, comparing empty layers, and skipping
  shifts that can't do better.
- `--rescale` finds what scaling by hand would. Findings are in the order of their printed figures,
  and ties keep the collection's order.
- The check's floating-point formulas give the true distance, strain and volume. Scripts recheck
  findings in exact fractions, on the longest and flattest cells that can be read.
- The first argument is the collection, every file is read whole, and its numbers are converted
  correctly. A trajectory is refused, and a remark never changes a POSCAR's cell.
- CIF blocks are skipped, refused or called disordered by the rules below, whatever the order of
  their sites and operations, and a disordered one has the right elements.
- A CIF gets the same verdicts as its atoms written out in full, wherever its origin is. A script
  checks the merged atoms and their numbering in seven space groups.
- The text and the JSON show every verdict, finding, disordered reference and problem correctly.

## Comparing at equal volume

A calculation often gives the right arrangement at the wrong size, which uses up the strain. With
`--rescale`, a prediction is first scaled equally in all directions to each reference's volume per
atom.

    tmp/crystal-new examples/known.jsonl examples/predicted.jsonl --rescale

```
run-1 (ClNa): match
  match with rock salt: atoms within 0.011 Å, strain 0.00%, scaled by 0.9912
    axes (a, b, c) -> (a-b+c, -a+b+c, -a-b+c), shift (-0.1000, 0.0000, 0.4980), 8 pairs
…
```

The strain is what's left after scaling, even if that's more than before. Distances are still
measured in the reference's cell. With `--json`, each finding has the unrounded factor as `scale`,
after `strain_percent`.

## The order of findings

Findings go by their verdict, then by their distance to three decimal places, and then by their
strain. With `--rescale`, that's the strain in percent to two places, and next comes the least
change of size, to nine. That change is the larger of the factor and its inverse, so if a crystal is
known at several pressures, the nearest in size comes first. Ties keep the collection's order.

## Input

In JSON Lines, each line is a structure. The cell's rows are its axes in Å, positions are
fractional, and other fields are ignored.

    {"id": "CsCl", "cell": [[4.12,0,0], [0,4.12,0], [0,0,4.12]], "atoms": [["Cs",0,0,0], ["Cl",0.5,0.5,0.5]]}

A POSCAR or CONTCAR from VASP 5 or 6 holds one structure. Its second line has to begin with one or
three numbers, which are the scale. The first word that isn't a number starts a remark, as in
`2.87 at 300 K`. After the atoms, a block of velocities begins wherever three numbers start the line
that follows a blank line, `Direct` or `Cartesian`. A file with more than one such block is refused
as a trajectory. A single further frame looks just like velocities, so only the first of two frames
is read.

Fractional positions are rounded to 15 decimal places, and Cartesian ones to 24 before they're
converted. In JSON or a POSCAR, an atom that's listed twice counts as two, so don't list all eight
corners of a cell.

### CIF

A file whose name ends in `.cif`, in any case, is read as CIF 1.1. Each data block is a crystal,
named `PATH:BLOCK`. A block that can't be read is reported as one problem, and the others are still
read. A file with no crystal is a problem too.

- A site's element is given by the letters that begin its `_atom_site_type_symbol`, or its label if
  there is no such column. So `Fe3+` and `Fe/Ni` are both Fe, `H2O1` and `D` are both H, and `OW1`
  and `FE1` are refused. A dummy site counts as an atom.
- Every site is copied by every operation under the first of these tags that the block has:
  `_space_group_symop_operation_xyz`, `_symmetry_equiv_pos_as_xyz`,
  `_space_group_symop.operation_xyz` and `_symmetry_equiv.pos_as_xyz`. The operations have to form a
  group, to within whole cells and 0.001.
- Copies of one element within 0.1 Å of each other are merged into one atom at their mean, whatever
  the options. Atoms are numbered by their first copy, by site and then by operation. Each stays
  beside that copy, and isn't wrapped into the cell.

A block with no `_cell` or `_atom_site` tags is skipped. But a text between `;` lines can swallow
crystals if it lacks its closing `;`, so such a block is reported in two cases. One is that its text
never ends, and takes the rest of the file. The other is that the block is damaged, and a line of
one of its texts begins with either tag, in any case and after any blanks. Two texts that lack their
closing `;` can still swallow a crystal with no warning, if what's left is a well-formed block, as
when the second is empty.

Operations are never worked out from a space group's name or number, and magnetic or modulated ones
aren't read. So a block with no operation besides `x,y,z` is refused if it names a group other than
P1, or if a tag contains `space_group` and also `magn`, `ssg` or `super`, in any case. A block with
more operations is read by those, and they aren't checked against its group's name. Symmetry that's
in another block, or under any other tag, is lost with no warning.

A block is also refused if it has only Cartesian positions, uses mmCIF's tags for its cell or sites,
such as `_cell.length_a`, or has save frames. CIF 2.0's lists and tables aren't understood.
Uncertainties, charges and all other tags are ignored, including the formula, disorder groups,
magnetic moments and modulations.

### Disorder

A CIF's crystal is disordered in three cases:
- An `_atom_site_occupancy` is under 0.99. A `?`, a `.` or no column means 1.
- Two copies are within 0.5 Å, but differ in element or are over 0.1 Å apart.
- An `_atom_site_attached_hydrogens` is over 0, where `?` and `.` mean 0. Those atoms have no
  positions, but H counts among the crystal's elements. Attached hydrogens under the dotted tag
  `_atom_site.attached_hydrogens` aren't read.

Any other value in those two columns has to be a number, or the block is unreadable.

A disordered prediction is unreadable. A disordered reference is set aside, so it isn't compared or
counted as having a composition, and standard error says how many there were before the summary. A
"new" crystal is often an ordered form of one, so each prediction lists those that have exactly its
elements, in any ratio. With `--json`, every entry ends with that list, as `disordered`.

    ordered (Cl2CsRb): no match found (no reference has this composition)
      not compared with known.cif:mixed: it is disordered

## Reading a transformation

`axes (…) -> (…)` gives new axes for the prediction and for the reference, each in terms of its own
cell. They make two repeated cells of nearly the same shape. A pair such as `Na 7 -> 0-a+c` names an
atom of each, counting from 0, and the whole cells to add to its position. With rows as vectors, and
the names that `--json` uses, each pair satisfies this:

    (position + predicted_cell) · inverse(predicted_axes) + shift
      ≈ (partner's position + reference_cell) · inverse(reference_axes)

The difference is measured in Å in the reference's repeated cell. The strain is the most that any
length grows, in going from either of these cells to the other:

    scale · predicted_axes · (the prediction's cell)
    reference_axes · (the reference's cell)

With `--rescale`, `scale` is the cube root of the reference's volume per atom over the prediction's,
and otherwise it's 1. Use `--json` to recheck a finding. The text rounds the shift to four places,
which in a very long cell can put atoms past the tolerance.

## How far the search goes

A prediction is compared with the references that have its formula, and a volume per atom that the
strain could reach. With `--rescale`, it's compared with all that have its formula. That comparison
stops at once if the two crystals' thickest empty layers, such as a sheet's vacuum, differ by more
than a near match could make up.

Each crystal is divided into the smallest cells that it repeats, so a plain repeat is found however
large it is. Two such cells are lined up in every way that the strain allows, if one has the atoms
of at most `--max-repeat` of the other. The closest pairing is then found, to within 0.0005 Å.

The search gives up if it has too much to try. It counts its work and doesn't time it, so the answer
is always the same. The entry keeps the best that was found, and ends with one or both of these
lines. `--json` gives `search_complete` as false, and the summary ends with a count such as
`, 2 cut short`.

    the search was cut short: some cells fit together in too many ways to try
    the search was cut short: some atoms can be paired in too many ways to try

The first happens in a needle-shaped cell, such as 3 by 3 by 3,500 Å, where a match can be called a
near match. The second happens only with *crowded* atoms, which are atoms of one element within four
times the allowed distance. By default that's 0.4 Å for a match, and 1.2 Å for a near match. Even
then it takes a hard case, such as two cells of 1,000 atoms, dozens of atoms at a tolerance close to
their spacing, or dozens piled on one spot.

**A crowded crystal can be missed with no warning.** Dividing a crystal uses a quick pairing, which
can miss a repeat whose atoms are both crowded and out of place. The cells may then never be lined
up, if neither is a whole repeat of the other, or if one is more than `--max-repeat` of the other.
Raising that option helps in the second case. An exact copy is found at any tolerance.

## How long it takes

These times were measured on four cores.

| Job | Seconds |
|-|-|
| 10,000 predictions against 150,000 references | 5 to 20 |
| Reading a folder of 50,000 CIFs | 4 to 7 |
| Two highly symmetric cells of 1,000 atoms | A few |
| Two rippled sheets of 800 atoms, in cells 50 Å high | 1, or 2 to 3 at 100 Å |
| A flat prediction against such a sheet | About four times that |
| Two unlike cells of 200 carbon atoms at `--tolerance 0.3`, until cut short | 10, or 20 at `--tolerance 1` |
| 2,000 predictions, with 800 references of each composition | 4, or 17 with `--rescale` |

Time grows with the square of a cell's atoms. A plain repeat of 32,768 copper atoms took 22 seconds.

`--rescale` is slower, because it compares more references and divides the prediction again at each
one's size. Each reference can take 0.3 seconds for a symmetric cell of 1,000 atoms. It can take 0.7
seconds for a sheet of 300 atoms with a vacancy, if it squeezes the sheet but has a similar vacuum,
as a bilayer does. A sheet against a solid costs nothing extra, and nor does a prediction that's far
too small or large. A reference that's far too dense, as when it's written in nanometers, is still
compared. That can take minutes, and unrelated crystals can nearly match it.
