# Notes

## What must always hold
1. Crystals that match, or nearly match, have exactly the same whole-number ratio of elements.
2. Reordering a crystal's atoms or shifting its origin never changes a verdict, even when a search
   is cut short. Nor does reordering a CIF's sites or operations.
3. Every match comes with a transformation that pairs atoms one to one, element for element, within
   the tolerance. With `--rescale`, that's after its factor, and within the strain too.
4. A known crystal isn't called new because its axes are reordered or its cell is repeated, apart
   from the limit on [crowded crystals](README.md#how-far-the-search-goes) that README.md gives.
5. No shortcut loses anything, whether it narrows the references by composition and volume or speeds
   up the search. All that would be found without it is found, as closely, and the search is cut
   short no more often.
6. A crystal that couldn't be read is never passed over in silence, and nor is an empty file or
   folder.
7. Once two cells are lined up, the closest pairing within the limit is found, to within 0.0005 Å,
   or the entry says that the search was cut short.
8. A CIF gets the same verdicts as its atoms written out in full. One with only magnetic or
   modulated symmetry can't be written out, so it's unreadable.
9. A disordered crystal never matches, and that includes one with attached hydrogens. If it's a
   reference, every prediction with exactly its elements names it.
10. A remark after a POSCAR's scale never changes its cell.

## Other rules

### Comparing
- Of equally close pairings, one with no strain is preferred, and then the one with the smallest
  cell.
- A reference that's ruled out by its empty layers counts as compared, and is never cut short.
- With `--rescale`, the limits on a cell are for the cell as it's written, and not as it's scaled.
- A distance or a strain that's exactly at a tolerance is within it.
- A mirror image is the same crystal.
- Predictions aren't compared with each other.

### Reading any file
- A file whose name doesn't end in .cif is JSON Lines if its name ends in .jsonl or it starts with
  `{`, and otherwise a POSCAR, which is named by its path.
- Everything in a folder is read, except names that start with a dot. A folder inside it, or a link
  that leads out of it, is reported as unreadable.
- Only the 118 element symbols are accepted, in their usual case. Only a CIF may have charges, `D`
  or partly occupied sites, and only a CIF can be disordered.
- A structure is refused if it has no atoms, an axis over 10,000 Å, a cell that repeats in under
  0.5 Å, a volume under 1/100,000 of its edges' product, or a coordinate beyond ±1,000. A repeat of
  under 0.5 Å inside a larger cell isn't looked for.
- A POSCAR's Cartesian positions are refused under a scale of over 10^12.
- Only velocities may follow a POSCAR's atoms, so an XDATCAR with several structures is refused.
  There a line with only a comment counts as blank.

### Reading a CIF
- A block is unreadable if it has a tag with no value, a value with no tag, a quote that isn't
  closed on its line or a loop with no rows. So is one that gives a tag that's read twice, or has
  its sites' columns in different loops. A crystal before the first `data_` is a problem.
- A text is what's between two `;` lines, with a tag or without, and its first line starts after the
  `;`. A quoted value isn't a text.
- A `?` or a `.` is a missing value, except as an occupancy, a count of attached hydrogens, or a
  space group's name or number. A site whose type symbol is missing doesn't fall back on its label.
- A tag for magnetic or modulated symmetry counts whatever its value, even `?`.
- A cell's angles are between 0 and 180 degrees. Any number is an occupancy, even one over 1. A
  negative count of attached hydrogens means none.
- An operation may multiply x, y or z by a whole number up to 1,000, as in `x+2y`. It needn't suit
  the cell's shape. One that's `x,y,z` to within whole cells and 0.001 counts as `x,y,z`.
- The limit of ±1,000 holds for every copy of a site, and for the mean beside each copy. Every copy
  counts toward a mean, even if a site or an operation is listed twice. Copies that are exactly
  0.1 Å or 0.5 Å apart are within that distance.
- A disordered reference's elements are those of all its sites, even one with an occupancy of 0.

### Options and output
- `--tolerance` may be from 0.001 to 1, `--strain` from 0.01 to 10, `--near` from 1 to 4, and
  `--max-repeat` from 1 to 64.
- A formula lists its symbols in alphabetical order.
- A file or a folder that's empty or can't be read counts as one unreadable prediction.
- A prediction whose search was cut short still counts under its verdict in the summary, and doesn't
  change the exit code.
