import random
import ./samples { random_structure, reordered, shifted }

test "order and origin make no difference to the standard form" (seed: u32) {
  var rng = random.new(seed)
  structure = random_structure(edit rng)
  expect form(reordered(shifted(structure, edit rng), edit rng).atoms) == form(structure.atoms)
}

test "the standard form starts at an atom of the lightest element, and keeps the rest in place" {
  tenth = whole_cell / 10
  atoms: Atoms = [
    Atom { element: 17, x: 0, y: 0, z: 0 },
    Atom { element: 11, x: 3 * tenth, y: -tenth, z: 20 * tenth },
  ]

  expect form(atoms) == [
    Wrapped { element: 11, x: 0, y: 0, z: 0 },
    Wrapped { element: 17, x: 7 * tenth, y: tenth, z: 0 },
  ]
}
