# Is This Crystal New

`crystal-new` says which predicted crystal structures are already in a reference collection. It
sees through a shifted origin, reordered atoms, other axes, a turned cell and a repeated cell.

    stet build -o tmp/crystal-new
    tmp/crystal-new examples/known.jsonl examples/predicted.jsonl

```
run-1 (ClNa): match
  match with rock salt: atoms within 0.011 Å, strain 0.89%
    axes (a, b, c) -> (a-b+c, -a+b+c, -a-b+c), shift (-0.1000, 0.0000, 0.4980), 8 pairs
run-2 (BaO3Ti): near match
  near match with cubic perovskite: atoms within 0.140 Å, strain 5.00%
    axes (a, b, c) -> (a, b, c), shift (0.0000, 0.0000, 0.0050), 5 pairs
run-3 (Cu): no match found (compared with 1 reference)
run-4 (ClCs): no match found (no reference has this composition)
crystal-new: 1 matched, 1 nearly matched, 2 with no match found
```

The first argument is the collection, and the rest are predictions. Each is a file or a folder.

| Option | Default | Meaning |
|-|-|-|
| `--tolerance` | 0.1 | How far any atom may be from its partner, in Å |
| `--strain` | 3 | How much the cell may stretch, in any direction, in percent |
| `--near` | 3 | A near match is within this many times both of those |
| `--max-repeat` | 8 | How many of one crystal's smallest cells may make up the other's |
| `--rescale` | | First scale each prediction to each reference's volume per atom |
| `--pairs` | | List which atom is paired with which |
| `--json` | | Print a line of JSON for each prediction, with its pairs |

The exit code is 0 if everything was screened, whatever the verdicts, and 1 if some predictions
couldn't be read. It's 2 for a wrong option, or a collection that can't all be read, and then
nothing is screened. It's 3 if the report couldn't be written. A file with no structures, or a
folder with nothing to read, counts as one that can't be read.

## Comparing at equal volume

A calculation often gives the right arrangement at the wrong size, which uses up the strain. With
`--rescale`, a prediction is scaled by one factor in all directions, to have a reference's volume
per atom, and is then compared with that reference. Each reference has its own factor.

    tmp/crystal-new examples/known.jsonl examples/predicted.jsonl --rescale

```
run-1 (ClNa): match
  match with rock salt: atoms within 0.011 Å, strain 0.00%, scaled by 0.9912
    axes (a, b, c) -> (a-b+c, -a+b+c, -a-b+c), shift (-0.1000, 0.0000, 0.4980), 8 pairs
…
```

The strain is what's left after scaling, even if that's more than before. Distances are still
measured in the reference's cell, and the other options keep their meanings. With `--json`, each
finding has the factor as `scale`, unrounded, after `strain_percent`.

Findings then go by verdict, and by distance and then strain as the text prints them. Ties go to the
least change of size, which is the larger of the factor and its inverse, and then to the
collection's order. So of one crystal at several pressures, the nearest in size comes first.

## Input

A file is a CIF, a VASP 5 or 6 POSCAR or CONTCAR, or JSON Lines with a structure on each line. In
JSON, the cell's rows are its axes in Å, and positions are fractional. Other fields are ignored.

    {"id": "CsCl", "cell": [[4.12,0,0], [0,4.12,0], [0,0,4.12]], "atoms": [["Cs",0,0,0], ["Cl",0.5,0.5,0.5]]}

A POSCAR's scale is the one or three numbers that begin its second line. The first word that isn't a
number starts a remark, which is ignored, as in `2.87 at 300 K`. Any other count of numbers makes
the file unreadable.

A POSCAR holds one structure. After its atoms, a block of velocities begins wherever a line that
starts with three numbers comes straight after a blank line, `Direct` or `Cartesian`. A file with
more than one such block is a trajectory, and is refused. A single further frame can't be told from
velocities, so of two frames written that way only the first is read.

An atom that's listed twice is merged only in a CIF. In JSON or a POSCAR it counts as two, as each
corner of a cell does if all eight are listed.

### CIF

A file whose name ends in `.cif`, in any case, is CIF 1.1. Each data block is a crystal, named
`PATH:BLOCK`, and one with no `_cell` or `_atom_site` tags is skipped, unless it may hide one.

    data_magnesium
    _cell_length_a     3.209(1)
    _cell_length_b     3.209(1)
    _cell_length_c     5.211(2)
    _cell_angle_alpha  90
    _cell_angle_beta   90
    _cell_angle_gamma  120
    loop_
    _space_group_symop_operation_xyz
    'x, y, z'
    '-x, -y, -z'
    loop_
    _atom_site_label
    _atom_site_fract_x
    _atom_site_fract_y
    _atom_site_fract_z
    _atom_site_occupancy
    Mg1 0.3333 0.6667 0.25 1.0

- A site's element is the letters that begin its `_atom_site_type_symbol` or, without that column,
  its label. `Fe3+` and `Fe1` are Fe, and `D` is H. Others, such as `OW1` or `FE1`, are refused.
  Only those first letters count, so `Fe/Ni` is Fe and `H2O1` is H. A dummy site counts as an atom.
- Every site is copied by every operation under the first of these tags that the block has:
  `_space_group_symop_operation_xyz`, `_symmetry_equiv_pos_as_xyz`,
  `_space_group_symop.operation_xyz` and `_symmetry_equiv.pos_as_xyz`. They have to form a group, to
  within whole cells and 0.001.
- Copies of one element within 0.1 Å of each other are one atom, at their mean, whatever the
  options. For `--pairs` and `--json`, atoms are numbered by their first copy: by site, and then by
  operation. Each stays beside that copy, and isn't wrapped into the cell.
- A block that can't be read is reported with its reason, and counts as one. The others still read,
  though a text that never ends takes the rest of its file. A file with no crystal is a problem.
- Two texts that lack their closing `;` can swallow the crystal between them. So a damaged block
  with no `_cell` or `_atom_site` tags is unreadable, and not skipped, if one of its texts has a
  line that begins with either, in any case and after any blanks.

**What isn't read:** operations are never worked out from a space group's name or number, so a block
that gives one other than P1 and has no operation besides `x,y,z` is refused. Nor are magnetic or
modulated operations read. A block with no operation besides `x,y,z` is refused if a tag's name
holds `space_group` and also `magn`, `ssg` or `super`, in any case. With other ordinary operations,
it's read by those. Symmetry that's in another block, or under any other tag, isn't read, and the
operations that are listed aren't checked against the group's name. Nothing warns of either.

Blocks are also refused if they have only Cartesian positions, mmCIF's tags for the cell or the
sites, such as `_cell.length_a`, or save frames. CIF 2.0's lists and tables aren't understood.
Uncertainties, charges and all other tags are ignored, including the formula, disorder groups,
magnetic moments and modulations.

### Disorder

A CIF's crystal is disordered if an `_atom_site_occupancy` is under 0.99, where `?`, `.` or none
mean 1. It's also disordered if two copies are within 0.5 Å, but differ in element or are over 0.1 Å
apart. So is one with an `_atom_site_attached_hydrogens` over 0, where `?` and `.` mean 0, since
those atoms have no positions. H is then among its elements. Anything else in either column that
isn't a number makes the block unreadable. A disordered prediction is unreadable.

A disordered reference is set aside. It isn't a problem, and isn't compared or counted as having a
composition. Standard error says how many there were, before the summary. A "new" crystal is often
an ordered form of one, so each prediction lists those that have exactly its elements, in any ratio:

    ordered (Cl2CsRb): no match found (no reference has this composition)
      not compared with known.cif:mixed: it is disordered

With `--json`, every entry ends with `disordered`, a list of those names.

## Reading a transformation

`axes (…) -> (…)` gives new axes for the prediction and for the reference, each in terms of its own
cell. They make two repeated cells of nearly the same shape. A pair such as `Na 7 -> 0-a+c` names an
atom of each, counting from 0, and the whole cells to add to its position. With rows as vectors, and
the names that `--json` uses:

    (position + predicted_cell) · inverse(predicted_axes) + shift
      ≈ (partner's position + reference_cell) · inverse(reference_axes)

The difference is measured in Å in the reference's repeated cell. The strain is the most that any
length grows, in going from either of these cells to the other:

    scale · predicted_axes · (the prediction's cell)
    reference_axes · (the reference's cell)

`scale` is 1 without `--rescale`. With it, it's the cube root of the reference's volume per atom
over the prediction's, which gives those two cells the same volume. It enters only there: positions
are fractional, so it's no part of the shift or the pairs.

## How far the search goes

Only references with the same formula, and a volume per atom that the strain could reach, are
compared. With `--rescale`, all with the same formula are, and the search sees the prediction at
each one's size. It then stops at once if their thickest empty layers, such as a sheet's vacuum,
differ by more than a near match could make up.

Each crystal is divided into the smallest cells that it repeats, exactly and to within the
tolerances. Two such cells are lined up in every way that the strain allows, if one has the atoms of
at most `--max-repeat` of the other. So a plain repeat is found however large it is.

Once two cells are lined up, the closest pairing within the limit is found, to within 0.0005 Å,
however close like atoms are. There are two things that the search gives up on:

    the search was cut short: some cells fit together in too many ways to try
    the search was cut short: some atoms can be paired in too many ways to try

The first takes a needle-shaped cell. The second takes crowded atoms, which are those of one element
within four times the distance that's allowed: by default 0.4 Å for a match, and 1.2 Å for a near
match. It also takes a great deal of work, as with two cells of 1,000 atoms, dozens of atoms at a
tolerance close to their spacing, or dozens piled on one spot. The work is counted and not timed, so
the answer is always the same. The entry keeps the best that was found and ends with those lines,
`--json` gives `search_complete` as false, and the summary ends with a count such as `, 2 cut short`.

"No match found" isn't a proof that a crystal is new. Dividing a crystal into smaller cells uses a
quick pairing, which can miss a repeat whose atoms are both crowded and out of place. The cells may
then never be lined up, and nothing says so. That can happen if one cell is more than `--max-repeat`
of the other, where raising the option helps, or if neither is a whole repeat of the other. An exact
copy is found at any tolerance.

On four cores, 10,000 predictions against 150,000 references take 5 to 20 seconds. Two highly
symmetric cells of 1,000 atoms each can take a few seconds. Two rippled sheets of 800 atoms take
1 second in cells 50 Å high, and 2 or 3 at 100 Å. A flat prediction of that size takes some four
times as long against a rippled reference. Looser options are far slower: two unlike cells of 200
carbon atoms take 10 seconds at `--tolerance 0.3`, and 20 at `--tolerance 1`, before the search is
cut short. Reading a folder of 50,000 CIFs takes 4 to 7 seconds.

`--rescale` is slower, because it compares more references and divides the prediction again at each
one's size. With 800 references of each composition, 2,000 predictions take 17 seconds in place of
4, and a symmetric cell of 1,000 atoms can take 0.3 seconds for each reference. A prediction that's
far too small or large costs nothing extra, and nor does a sheet against a solid. A sheet of 300
atoms with a vacancy can still take 0.7 seconds for a reference that squeezes it and leaves a vacuum
like its own, such as a bilayer. A reference that's far too dense, as when it's written in
nanometers, is still compared. That can take minutes, and unrelated crystals can nearly match it.

## What's proved, checked and tested

A finding is a match or a near match with one reference. The proofs cover what the program works
out from the crystals that it has read. Reading their numbers, and writing the findings out as text
or JSON, are only tested.

**Proved,** for a run that finishes:
- Each finding is about its own prediction and a reference of the collection, and the two have
  exactly the same ratio of elements.
- Narrowing by composition loses nothing. Each reference that's close in volume per atom, and that
  the search would pair with the prediction, gets one finding, even if it shares its name.
- Matches come first, then the closest to three decimal places. The verdict is the best finding's.
- With `--rescale`, no reference is left out for its volume, and each is compared at its own factor.
  Findings that are equally close go by their strain in percent, to two places, and then by their
  change of size, to nine. A finding has a factor with `--rescale`, and never without it.
- Reordering atoms or shifting the origin changes no verdict, in a prediction or a reference. That
  holds with `--rescale`, for a search that's cut short, and for a Cartesian POSCAR. Every atom has
  to move by exactly the same amount as it's read, which is to 15 places, or 24 if it's Cartesian.
  So this doesn't cover positions that were rounded after the shift, or a Cartesian atom that was
  wrapped back into the cell. For a CIF, it covers the atoms once their copies are merged.
- Reordering a CIF's sites or operations changes no verdict, nor whether its copies are too close
  together, if the block can be read in both orders.
- Each prediction names exactly the disordered references that were set aside with its elements, in
  the order they were set aside. They change no verdict, and are never compared. A prediction is
  never set aside.
- Each file or folder that's read gives at least one crystal or problem, even if it's empty. So does
  each JSON line that isn't blank, and each CIF block that isn't skipped. Only the counts are
  proved.
- If reading ends with a problem, the exit code isn't 0, and a collection with one isn't used.
- The screening is given the tolerances, the `--max-repeat` and the `--rescale` that you chose.
- A report that's written in full has one entry for each prediction that was read, in order, made
  from its own findings.

**Checked on every finding,** with a proof that the check can't be skipped. If it failed, the
program would stop.
- The transformation pairs every atom of the two repeated cells once, element for element, within
  the tolerance and the strain, or `--near` times those for a near match. With `--rescale`, that's
  after its factor.
- The factor gives the prediction the reference's volume per atom.
- The finding's distance and strain are the transformation's own.

Distances, strains and the ratio of volumes hold give or take a millionth. src/soundness.stet states
these rules without any of the program's arithmetic, and the check is proved to imply them. The
pairing is stated in exact whole numbers, but the rest are formulas in floating point.

The check is made before anything is rounded for printing. The text gives the shift to four places,
which in a very long cell can put atoms past the tolerance. To recheck a finding, use `--json`.

**Only tested:**
- That the search finds the matches that exist, as with other axes, a repeated cell or an exact
  copy. One that found nothing would meet every proof above.
- That the pairing is the closest, or else the entry says that the search was cut short. Tests
  compare it with every possible pairing of up to seven atoms.
- That narrowing by volume loses no match, and nor does comparing empty layers with `--rescale`.
- That giving up early on a shift changes no pairing. A test compares it with pairing every atom.
- That `--rescale` finds what scaling the prediction by hand would, that the order is that of the
  figures as they're printed, and that findings which tie keep the collection's order.
- That those floating-point formulas are the true distance, strain and volume. Scripts recheck the
  transformations from `--json` in exact fractions, on cells up to the longest and flattest that can
  be read.
- That the first argument is the collection and the rest are the predictions, that every file among
  them or in their folders is read whole, and that what it gives is passed on unchanged.
- That the search goes no further than `--max-repeat`.
- That a trajectory is refused, and that a remark never changes a POSCAR's cell.
- Splitting a CIF into blocks and values, which blocks are skipped or refused, which tag's
  operations are read, and the check for a group. That a block which is refused in one order is
  refused in another.
- That merging a CIF's copies ignores the origin.
- That a CIF gets the same verdicts as its atoms written out in full, how its atoms are numbered,
  and telling which crystals are disordered and what elements they have. A script compares those
  with a plain version that measures every pair of copies, in seven space groups. Attached hydrogens
  have a test of their own.
- Reading a file's numbers, and converting Cartesian positions to the right fractions.
- That an entry shows its verdict, all its findings in order and its disordered references, that
  each problem is printed, and every word and number, such as how many references were compared.
