# Notes

## Open questions
None.

## What must always hold
1. Crystals that match, or nearly match, have exactly the same whole-number ratio of elements.
2. Reordering a crystal's atoms or shifting its origin never changes a verdict, even when a search
   is cut short.
3. Every match comes with a transformation that pairs atoms one to one, element for element, within
   the tolerance. With `--rescale`, that's after its factor, and within the strain too.
4. A known crystal isn't called new because its axes are reordered or its cell is repeated.
5. Narrowing by composition and volume never throws away a reference that would have matched.
6. A crystal that couldn't be read is never passed over in silence, and nor is an empty file or
   folder.
7. Once two cells are lined up, the closest pairing within the limit is found, to within 0.0005 Å,
   or the entry says that the search was cut short.
8. A CIF gets the same verdicts as its atoms written out in full, and reordering its sites or
   operations never changes one.
9. A disordered reference never matches, and every prediction with exactly its elements names it.
10. A CIF with attached hydrogens, or with only magnetic or modulated symmetry, never gives a match,
    and is never passed over in silence.
11. A remark after a POSCAR's scale never changes its cell.
12. A shortcut in the search finds all that the search would without it, as closely, and is cut
    short no more often.

## Other rules
- Every reference that matches or nearly matches is listed: matches first, then by distance, then by
  strain. Of equally close pairings, one with no strain is preferred, and then the one with the
  smallest cell.
- With `--rescale`, every reference with the prediction's composition is compared, however large or
  small the factor, and however dense the reference. One that's ruled out by its empty layers counts
  as compared, and is never cut short. The limits on a cell are for the cell as it's written, and
  not as it's scaled.
- With `--rescale`, strains that print alike are a tie. So are changes of size that agree to nine
  places, so that a rounding error doesn't overrule the collection's order.
- A distance or a strain that's exactly at a tolerance is within it.
- A mirror image is the same crystal.
- Predictions are compared with the collection, and not with each other. Names needn't be unique,
  and a POSCAR is named by its path.
- A formula lists its symbols in alphabetical order. Only the 118 element symbols are accepted, in
  their usual case, so `FE` is refused. Only a CIF may have charges, `D` or partly occupied sites.
- A structure is refused if it has no atoms, an axis over 10,000 Å, a cell that repeats in under
  0.5 Å, a volume under 1/100,000 of its edges' product, or a coordinate beyond ±1,000. A repeat of
  under 0.5 Å inside a larger cell isn't looked for.
- Fractional coordinates are rounded to 15 decimal places. A POSCAR's Cartesian ones are rounded to
  24 before they're converted, and are refused under a scale of over 10^12.
- A file is CIF if its name ends in .cif, in any case. Any other is JSON Lines if its name ends in
  .jsonl or it starts with `{`, and otherwise a POSCAR. Only velocities may follow a POSCAR's atoms,
  so an XDATCAR with several structures is refused. There a line with only a comment counts as
  blank.
- A CIF block is unreadable if it has a tag with no value, a value with no tag, a quote that isn't
  closed on its line, a loop with no rows or a save frame. So is one that gives a tag that's read
  twice, or has its sites' columns in different loops. A crystal before the first `data_` is a
  problem.
- A block with no `_cell` or `_atom_site` tags is skipped, unless it has a text that never ends, or
  it's damaged and one of its texts has a line that begins with either. A text is what's between two
  `;` lines, with a tag or without, and its first line starts after the `;`. A quoted value isn't a
  text.
- A `?` or a `.` is a missing value, except as an occupancy, a count of attached hydrogens, or a
  space group's name or number. A site whose type symbol is missing doesn't fall back on its label.
- A tag for magnetic or modulated symmetry counts whatever its value, even `?`.
- A cell's angles are between 0 and 180 degrees. Any number is an occupancy, even one over 1. A
  negative count of attached hydrogens means none.
- An operation may multiply x, y or z by a whole number up to 1,000, as in `x+2y`. Operations needn't
  suit the cell's shape or the space group's name. One that's `x,y,z` to within whole cells and
  0.001 counts as `x,y,z`.
- The limit of ±1,000 holds for every copy of a site, and for the mean beside each copy. Every copy
  counts toward a mean, even if a site or an operation is listed twice. Copies that are exactly
  0.1 Å or 0.5 Å apart are within that distance.
- Only a CIF can be disordered. A disordered reference's elements are those of all its sites, even
  one with an occupancy of 0, and H if any site has attached hydrogens.
- Everything in a folder is read, except names that start with a dot. A folder inside it, or a link
  that leads out of it, is reported as unreadable.
- The summary and all problems go to standard error. A file or a folder that's empty or can't be
  read counts as one unreadable prediction.
- The summary ends with how many predictions had a search cut short, if any did. They still count
  under their verdicts, and don't change the exit code.
- `--tolerance` may be from 0.001 to 1, `--strain` from 0.01 to 10, `--near` from 1 to 4, and
  `--max-repeat` from 1 to 64.
