# Notes

## Open questions
- Should a crowded crystal that can't be divided into its smaller cells get a warning? A distorted
  hydride that's more than `--max-repeat` of a reference's cells can still be missed in silence,
  since the two are never lined up. A larger `--max-repeat` finds it, and is slower.

## What must always hold
1. Crystals that match, or nearly match, have exactly the same whole-number ratio of elements.
2. Reordering a crystal's atoms or shifting its origin never changes a verdict, even when a search
   is cut short.
3. Every match comes with a transformation that pairs atoms one to one, element for element, within
   the tolerance.
4. A known crystal isn't called new because its axes are reordered or its cell is repeated.
5. Narrowing by composition and volume never throws away a reference that would have matched.
6. A crystal that couldn't be read is never passed over in silence, and nor is an empty file or
   folder.
7. Once two cells are lined up, the closest pairing within the limit is found, to within 0.0005 Å,
   or the entry says that the search was cut short.

## Other rules
- Every reference that matches or nearly matches is listed: matches first, then by distance, then by
  strain. Of equally close pairings, one with no strain is preferred, and then the one with the
  smallest cell.
- A distance or a strain that's exactly at a tolerance is within it.
- A mirror image is the same crystal.
- Predictions are compared with the collection, and not with each other. Names needn't be unique,
  and a POSCAR is named by its path.
- A formula lists its symbols in alphabetical order. Only the 118 element symbols are accepted, with
  no charges, isotopes or partly occupied sites.
- A structure is refused if it has no atoms, an axis over 10,000 Å, a cell that repeats in under
  0.5 Å, a volume under 1/100,000 of its edges' product, or a coordinate beyond ±1,000. A repeat of
  under 0.5 Å inside a larger cell isn't looked for.
- Fractional coordinates are rounded to 15 decimal places. A POSCAR's Cartesian ones are rounded to
  24 before they're converted, and are refused under a scale of over 10^12.
- A file is JSON Lines if its name ends in .jsonl or it starts with `{`, and otherwise a POSCAR.
  Only velocities may follow a POSCAR's atoms, so an XDATCAR with several structures is refused.
  There a line with only a comment counts as blank.
- Everything in a folder is read, except names that start with a dot. A folder inside it, or a link
  that leads out of it, is reported as unreadable.
- The summary and all problems go to standard error. A file or a folder that's empty or can't be
  read counts as one unreadable prediction.
- The summary ends with how many predictions had a search cut short, if any did. They still count
  under their verdicts, and don't change the exit code.
- `--tolerance` may be from 0.001 to 1, `--strain` from 0.01 to 10, `--near` from 1 to 4, and
  `--max-repeat` from 1 to 64.
