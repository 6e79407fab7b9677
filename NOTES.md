# Notes

## Open questions
- The spec names no file format. The command reads JSON Lines and VASP's POSCAR. Does the group's
  collection need CIF, with its symmetry operations and partly occupied sites?
- The spec gives no tolerance. The defaults are 0.1 Å for an atom and 3% for the cell, and three
  times those for a near match. Do they suit the group's calculations?
- Is a crystal's mirror image new? Here it isn't, since swapping two axes can mirror a cell.

## What must always hold
1. Crystals that match, or nearly match, have exactly the same whole-number ratio of elements.
2. Reordering a crystal's atoms or shifting its origin never changes a verdict.
3. Every match comes with a transformation that pairs atoms one to one, element for element, within
   the tolerance.
4. A known crystal isn't called new because its axes are reordered or its cell is repeated.
5. Narrowing by composition and volume never throws away a reference that would have matched.
6. A crystal that couldn't be read is never passed over in silence.
