// The proof that reordering atoms or shifting the origin never changes a verdict.
part of comparison

// `moved` is `before`'s atoms, each shifted by `offset`, and `after` lists them in any order.
pub spec fn is_rewritten(
  before: Structure,
  offset: Steps,
  moved: [Atom],
  after: Structure,
) -> Bool {
  identical(after.cell, before.cell)
    and moved.size == before.atoms.size
    and every at, atom in before.atoms {
      standard.is_moved(atom, moved[at], offset.x, offset.y, offset.z)
    }
    and is_permutation(after.atoms, moved)
}

// This holds whether it's the prediction or the reference that's rewritten.
pub proof fn order_and_origin_never_change_a_verdict(
  before: Structure,
  offset: Steps,
  moved: [Atom],
  after: Structure,
  other: Subject,
  settings: Settings,
) {
  require is_rewritten(before, offset, moved, after)

  claim if Subject.new(before, settings) returns first
      and Subject.new(after, settings) returns second {
    if compare(first, other, settings) returns was
        and compare(second, other, settings) returns now {
      now.likeness?.closeness == was.likeness?.closeness
    }
  }

  claim if Subject.new(before, settings) returns first
      and Subject.new(after, settings) returns second {
    if compare(other, first, settings) returns was
        and compare(other, second, settings) returns now {
      now.likeness?.closeness == was.likeness?.closeness
    }
  }

  standard.order_and_origin_are_ignored(
    before.atoms, moved, after.atoms, offset.x, offset.y, offset.z,
  )
  prove if Subject.new(before, settings) returns first
      and Subject.new(after, settings) returns second {
    identical(first.prepared, second.prepared)
  }

  prove every element in 1..=118 {
    after.atoms.count(atom => atom.element == element)
      == before.atoms.count(atom => atom.element == element)
  } by {
    prove moved.count(atom => atom.element == element)
      == before.atoms.count(atom => atom.element == element)
  }

  prove shares_are_equal(after.atoms, other.structure.atoms)
    == shares_are_equal(before.atoms, other.structure.atoms)
  prove shares_are_equal(other.structure.atoms, after.atoms)
    == shares_are_equal(other.structure.atoms, before.atoms)
}
