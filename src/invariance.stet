// The proof that reordering atoms or shifting the origin never changes a verdict.
part of comparison

// `moved` is `before`'s atoms, each shifted by `offset`, and `after` lists them in any order.
pub spec fn is_rewritten(
  before: Structure,
  offset: Steps,
  moved: [Atom],
  after: Structure,
) -> Bool {
  identical(after.cell, before.cell)
    and moved.size == before.atoms.size
    and every at, atom in before.atoms {
      standard.is_moved(atom, moved[at], offset.x, offset.y, offset.z)
    }
    and is_permutation(after.atoms, moved)
}

// `after` is `before` with some other origin and its atoms in some other order, or with neither.
pub spec fn is_rewriting(before: Structure, after: Structure) -> Bool {
  any offset: Steps {
    any moved: List<Atom> { is_rewritten(before, offset, moved, after) }
  }
}

// This holds whether it's the prediction or the reference that's rewritten.
pub proof fn order_and_origin_never_change_a_verdict(
  before: Structure,
  offset: Steps,
  moved: [Atom],
  after: Structure,
  other: Structure,
  settings: Settings,
) {
  require is_rewritten(before, offset, moved, after)

  claim verdict_between(after, other, settings) == verdict_between(before, other, settings)
  claim verdict_between(other, after, settings) == verdict_between(other, before, settings)

  standard.order_and_origin_are_ignored(
    before.atoms, moved, after.atoms, offset.x, offset.y, offset.z,
  )

  prove every element in 1..=118 {
    after.atoms.count(atom => atom.element == element)
      == before.atoms.count(atom => atom.element == element)
  } by {
    prove moved.count(atom => atom.element == element)
      == before.atoms.count(atom => atom.element == element)
  }
}
