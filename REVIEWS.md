# Reviews

## 2027-01-07, at 3f2b3f5

Tried, through the built program:
- 17,000 pairs made from 13 real crystals, repeated, shaken and strained up to the limits, with and
  without `--rescale`. All were found, except three whose cells were refused as flat.
- 95,000 findings again after both crystals were repeated and given other axes, under several
  options. Six changed, all of crowded hydrogen (see below). Nothing panicked.
- Coprime repeats, vacancies, sheets, tubes, clusters and needles, of up to 8,000 atoms.
- Odd POSCAR, JSON and CIF text, files cut short or given twice, links, pipes and a full disk.

### Bugs, worst first

**1. A modulated or magnetic CIF is read as P1, so a known crystal is called new.** As `known.cif`:

    data_iron
    _cell_length_a 2.87
    _cell_length_b 2.87
    _cell_length_c 2.87
    _cell_angle_alpha 90
    _cell_angle_beta 90
    _cell_angle_gamma 90
    _space_group_ssg_name 'I-1(abg)0'
    loop_
    _space_group_symop_ssg_operation_algebraic
    x1,x2,x3,x4
    -x1,-x2,-x3,-x4
    x1+1/2,x2+1/2,x3+1/2,x4
    -x1+1/2,-x2+1/2,-x3+1/2,-x4
    loop_
    _atom_site_label
    _atom_site_fract_x
    _atom_site_fract_y
    _atom_site_fract_z
    Fe1 0 0 0

and as the predictions:

    {"id":"bcc","cell":[[2.87,0,0],[0,2.87,0],[0,0,2.87]],"atoms":[["Fe",0,0,0],["Fe",0.5,0.5,0.5]]}
    {"id":"simple","cell":[[2.87,0,0],[0,2.87,0],[0,0,2.87]],"atoms":[["Fe",0,0,0]]}

- Right: the block is refused, with exit code 2. README.md refuses one that gives a space group
  other than P1 and has no operation besides `x,y,z`, as happens with `_space_group_name_H-M_alt`.
  It also says that modulated and magnetic structure is ignored, but that would leave bcc iron.
- Seen: `bcc` has no match, `simple` is a match at 0.000 Å, there's no warning, and the exit code is
  0. It's the same with `_space_group_magn.name_BNS "I -1"`, `_space_group_magn.number_BNS 2.4` and
  their loops of operations, in place of the `ssg` tags.

**2. With `--rescale`, one graphene sheet with a vacancy takes minutes.** This writes the sheet, with
287 atoms that are each under 0.02 Å out of place, and diamond at 100 pressures:

    import json, random
    n = 12; r = random.Random(1); a = 2.46 * n
    atoms = [["C", (i+u)/n + r.uniform(-3e-4, 3e-4), (j+v)/n + r.uniform(-3e-4, 3e-4), .5]
             for i in range(n) for j in range(n) for u, v in ((0, 0), (1/3, 2/3))]
    cell = [[a, 0, 0], [-a/2, a*.8660254, 0], [0, 0, 20]]
    with open("sheet.jsonl", "w") as f:
        print(json.dumps({"id": "sheet", "cell": cell, "atoms": atoms[1:]}), file=f)
    with open("diamond.jsonl", "w") as f:
        for i in range(100):
            h = 1.785 - i/1000
            print(json.dumps({"id": str(i), "cell": [[0,h,h], [h,0,h], [h,h,0]],
                              "atoms": [["C",0,0,0], ["C",.25,.25,.25]]}), file=f)

- Right: no match, in seconds. README.md gives 0.3 seconds a reference for a cell of 1,000 atoms,
  and says that only a reference that's far too dense takes minutes. These are ordinary, and the
  sheet is compared with itself in 0.06 seconds.
- Seen: `diamond.jsonl sheet.jsonl --rescale` finds no match after 148 seconds. A sheet of 511 atoms
  takes 5 seconds for one reference.

**3. Two numbers in a remark after a POSCAR's scale stretch the cell.** This one is unlikely. Against
the two JSON lines above:

    Fe
    2.87 for the 2 x 2 run
    1 0 0
    0 1 0
    0 0 1
    Fe
    2
    Direct
    0 0 0
    .5 .5 .5

- Right: a match with `bcc`, as with `2.87 for the 2nd run`, or else a refusal, as with
  `2.87 for the 2 x 2 x 2 run`.
- Seen: no match found, with no warning and exit code 0.

### For the owner to decide

Each of these was seen, and none breaks a written rule outright.
- **A reference in nanometers, with `--rescale`** (open in NOTES.md). Rock salt is a "near match",
  at 0.122 Å, with NaCl in the zinc blende arrangement whose cell is 0.564. Only
  `scaled by 0.1000` hints at it.
- **Operations that are only part of the named group.** The block in bug 1, with
  `_space_group_name_H-M_alt 'I m -3 m'` and just `x,y,z` and `-x,-y,-z` as ordinary operations,
  gives the same two wrong verdicts, with no warning. NOTES.md allows that.
- **A crowded crystal's verdict can depend on its axes.** Two shaken cells of 8 hydrogen atoms were
  a near match at `--tolerance 0.2`. With other axes and origins there was no match, and the search
  wasn't cut short. README.md gives this limit, but rule 4 of NOTES.md has no exception. It never
  happened with the default options.
- **The text's shift is too coarse for a long cell.** Take one atom in a cube of 2.5 Å, and a column
  of 1,000 such cubes with atoms at z = (i + 0.05)/1000. It's a match at 0.000 Å, but the shift as
  it's printed leaves each atom 0.125 Å out, which is past the tolerance. `--json` has it in full.
  In repeats of diamond with over 10,000 pairs, the rounding cost 0.002 Å.
- **A crystal can still be swallowed in silence,** if the second title that lacks its closing `;` is
  empty. The block is then well formed, so it's skipped, as the ticket says.
- **A POSCAR with two frames** is screened by its first alone, with exit code 0, as README.md says.

## 2027-01-07, at b0d5955

A second review of the same code, so the bugs above still stand. Tried, through the built program:
- 12,000 superstructures that nearly repeat a smaller cell, 20,000 waves and symmetric distortions
  up to exactly the tolerance, and 9,500 pairs with sheared axes and coordinates up to ±1,000. All
  were found, and nothing panicked.
- 2,000 pairs at seven tolerances each. Widening one never lost a finding without saying so.
- Shaken supercells on both sides, sheets and wires in vacuum, long polytypes, solid H2 and N2, and
  1,000 predictions against 300 references of the same composition.
- A collection of 4.9 GB, 60,000 arguments, pipes that stall for two minutes, file names that aren't
  UTF-8, odd options and exponents, and CIFs that are joined, nested or use other tags.

### Bugs, worst first

**4. Two rippled sheets take minutes, and the more vacuum, the longer.** No option is needed. As
`sheet.py`, this writes graphene with each atom up to 0.15 Å out of the plane:

    import json, random, sys
    n, height, seed = map(int, sys.argv[1:]); r = random.Random(seed); a = 2.46 * n
    atoms = [["C", (i+u)/n, (j+v)/n, .5 + r.uniform(-.15, .15)/height]
             for i in range(n) for j in range(n) for u, v in ((0, 0), (1/3, 2/3))]
    cell = [[a, 0, 0], [-a/2, a*.8660254, 0], [0, 0, height]]
    print(json.dumps({"id": "sheet", "cell": cell, "atoms": atoms}))

Compare the output of `sheet.py 20 50 1` with that of `sheet.py 20 50 2`.

- Right: a near match, in seconds. README.md gives 10 seconds for two cells of 1,000 atoms. These
  have 800, aren't crowded, and get the same distance and axes in 2 seconds at a height of 10 Å.
- Seen: the right answer after 96 seconds, for one reference. It takes 14 seconds at a height of
  20 Å, and 45 at 30 Å. With 288 atoms (`n` of 12), it takes 11 seconds at 50 Å, and 81 at 100 Å.

**5. Operations under a dotted tag are dropped, so a known crystal is called new.** This needs a
block that mixes the two styles of tag and names no space group, which is unlikely. As `known.cif`,
with the two predictions of bug 1:

    data_iron
    _cell_length_a 2.87
    _cell_length_b 2.87
    _cell_length_c 2.87
    _cell_angle_alpha 90
    _cell_angle_beta 90
    _cell_angle_gamma 90
    loop_
    _space_group_symop.operation_xyz
    x,y,z
    x+1/2,y+1/2,z+1/2
    loop_
    _atom_site_label
    _atom_site_fract_x
    _atom_site_fract_y
    _atom_site_fract_z
    Fe1 0 0 0

- Right: the block is refused, since README.md refuses one with mmCIF's tags. Or else `bcc` matches,
  as it does with an underscore for the dot.
- Seen: `bcc` has no match, `simple` is a match at 0.000 Å, there's no warning, and the exit code is
  0. It's the same with `_symmetry_equiv.pos_as_xyz`.

**6. In a needle-shaped cell, a match is called a near match.** This one is very unlikely, and the
entry does say that the search was cut short. The first line is the collection:

    {"id":"known","cell":[[3,0,0],[0,3,0],[0,0,3500]],"atoms":[["C",0,0,0]]}
    {"id":"wider","cell":[[3.06,0,0],[0,3.06,0],[0,0,3500]],"atoms":[["C",0,0,0]]}

- Right: a match, as at a length of 3,000 Å. What was found is within 0.1 Å and 3%.
- Seen: `near match with known: atoms within 0.000 Å, strain 2.00%`, and the summary counts it as
  nearly matched.

### For the owner to decide

Each of these was seen, with no warning and exit code 0. None breaks a written rule.
- **Attached hydrogens are ignored,** as README.md says. Take brucite, Mg(OH)2, whose oxygen has
  `_atom_site_attached_hydrogens` of 1. A predicted MgO2 matches it at 0.000 Å, and the hydroxide
  gets "no reference has this composition".
- **Only the first letters of a site's name count.** A water site labeled `H2O1` is one hydrogen
  atom. A mixed site named `Fe/Ni` or `Fe0.5Ni0.5`, with no occupancy, is iron and matches pure iron.
- **Sites that aren't whole atoms can count as atoms.** A dummy site, whose `_atom_site_calc_flag`
  is `dum`, changes the formula. An occupancy in percent, such as 50, is a full site.
- **Symmetry that's given elsewhere is lost.** With the group and its operations in `data_global`,
  and the cell and sites in the next block, bcc iron is read as simple cubic. So it is with just
  `_space_group Im-3m` and no operations.
- **Only a CIF merges an atom that's listed twice.** In JSON, bcc iron with all eight corners and
  the center, as it's drawn, has no match with bcc iron.
- **Time grows with the square of a cell's atoms.** A plain repeat of copper takes 1 second with
  4,000 atoms, 6 with 11,000 and 52 with 32,000. README.md gives no figure above 1,000.
