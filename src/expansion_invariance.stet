// The proof that reordering sites or operations only reorders the atoms and moves them by whole
// cells, which is known not to change a verdict.
part of expansion

spec fn inside(atom: Atom) -> Wrapped {
  Wrapped {
    element: atom.element,
    x: atom.x.floor_mod(whole_cell),
    y: atom.y.floor_mod(whole_cell),
    z: atom.z.floor_mod(whole_cell),
  }
}

pub proof fn order_survives_expansion(
  cell: Cell,
  sites: [Atom],
  operations: [Operation],
  new_sites: [Atom],
  new_operations: [Operation],
  before: Structure,
  after: Structure,
) {
  require is_permutation(new_sites, sites), is_permutation(new_operations, operations)
  require identical(before.cell, after.cell)

  claim if atoms(cell, sites, operations) returns was
      and atoms(cell, new_sites, new_operations) returns now {
    (was is none) == (now is none)
      and if was is some(first)
          and now is some(second)
          and first == before.atoms
          and second == after.atoms {
            is_rewriting(before, after)
          }
  }

  prove new_sites.sorted() == sites.sorted()
  prove new_operations.sorted() == operations.sorted()

  if is_permutation(after.atoms.map(inside), before.atoms.map(inside)) {
    same_wrapped_atoms_are_a_rewriting(before, after)
  }
}

proof fn same_wrapped_atoms_are_a_rewriting(before: Structure, after: Structure) {
  require identical(before.cell, after.cell)
  require is_permutation(after.atoms.map(inside), before.atoms.map(inside))

  claim is_rewriting(before, after)

  can_be_lined_up(after.atoms, before.atoms.map(inside))
  moved = lined_up(after.atoms, before.atoms.map(inside))

  // Atoms that wrap to the same place are whole cells apart.
  prove every at, atom in before.atoms { standard.is_moved(atom, moved[at], 0, 0, 0) }

  // The origin stays where it was.
  prove is_rewritten(before, Steps { x: 0, y: 0, z: 0 }, moved, after)
}

// Puts the atoms in the order of their wrapped forms.
spec fn lined_up(listed: [Atom], wrapped: [Wrapped]) -> [Atom] {
  decreases wrapped.size

  last = wrapped.last() else return []
  at = listed.find_where(atom => inside(atom) == last) else return []
  lined_up(listed[..at] + listed[at + 1..], wrapped[..wrapped.size - 1]) + [listed[at]]
}

proof fn can_be_lined_up(listed: [Atom], wrapped: [Wrapped]) {
  require is_permutation(listed.map(inside), wrapped)
  decreases wrapped.size

  claim is_permutation(listed, lined_up(listed, wrapped))
  claim lined_up(listed, wrapped).map(inside) == wrapped

  last = wrapped.last() else return
  permutation_has_same_items(listed.map(inside), wrapped)
  at = listed.find_where(atom => inside(atom) == last) else return
  rest = listed[..at] + listed[at + 1..]
  prove rest.map(inside) == listed.map(inside)[..at] + listed.map(inside)[at + 1..]
  can_be_lined_up(rest, wrapped[..wrapped.size - 1])
}
