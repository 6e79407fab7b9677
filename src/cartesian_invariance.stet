// The proof that reordering or shifting Cartesian positions only reorders or shifts the fractional
// ones, which is known not to change a verdict.
part of cartesian

spec fn is_shifted(before: Located, shift: Wide, after: Located) -> Bool {
  after.element == before.element
    and after.point.x == before.point.x + shift.x
    and after.point.y == before.point.y + shift.y
    and after.point.z == before.point.z + shift.z
}

// `moved` is `before`, with each position shifted, and `after` lists those in any order.
pub proof fn order_and_origin_survive_conversion(
  name: Str,
  cell: Cell,
  scale: Vector,
  before: [Located],
  shift: Wide,
  moved: [Located],
  after: [Located],
) {
  require moved.size == before.size, is_permutation(after, moved)
  require every at, one in before { is_shifted(one, shift, moved[at]) }

  claim if structure(name, cell, scale, before) returns was
      and structure(name, cell, scale, after) returns now {
    is_rewriting(was, now)
  }

  if structure(name, cell, scale, before) returns was
      and structure(name, cell, scale, after) returns now {
    conversions_agree(was, now, conversion(cell, scale), before, shift, moved, after)
  }
}

// The atoms keep their offsets from the first one, so they all move by as much as it does.
proof fn conversions_agree(
  was: Structure,
  now: Structure,
  to_fractions: Cell,
  before: [Located],
  shift: Wide,
  moved: [Located],
  after: [Located],
) {
  require moved.size == before.size, is_permutation(after, moved)
  require every at, one in before { is_shifted(one, shift, moved[at]) }
  require identical(was.cell, now.cell)
  require is_converted(was.atoms, before, to_fractions),
    is_converted(now.atoms, after, to_fractions)

  claim is_rewriting(was, now)

  first = before.map(one => one.point).min() else return
  second = after.map(one => one.point).min() else return
  origins_agree(before, shift, moved, after, first, second)
  first_start = in_fractions(first, to_fractions) else return
  second_start = in_fractions(second, to_fractions) else return
  offset = Steps {
    x: second_start.x - first_start.x,
    y: second_start.y - first_start.y,
    z: second_start.z - first_start.z,
  }

  atoms = moved.map(one => placed(one, second, second_start, to_fractions))
  prove now.atoms == after.map(one => placed(one, second, second_start, to_fractions))
  permutation_map(after, moved, one => placed(one, second, second_start, to_fractions))
  prove every at in 0..moved.size {
    standard.is_moved(was.atoms[at], atoms[at], offset.x, offset.y, offset.z)
  } by {
    prove atom_at(moved[at], second, second_start, to_fractions) == atoms[at]
  }

  prove is_rewritten(was, offset, atoms, now)
}

// The same atom sorts first after a shift, and in any order.
proof fn origins_agree(
  before: [Located],
  shift: Wide,
  moved: [Located],
  after: [Located],
  first: Wide,
  second: Wide,
) {
  require moved.size == before.size, is_permutation(after, moved)
  require every at, one in before { is_shifted(one, shift, moved[at]) }
  require before.map(one => one.point).min() == first, after.map(one => one.point).min() == second

  claim second.x == first.x + shift.x
    and second.y == first.y + shift.y
    and second.z == first.z + shift.z
}

spec fn is_converted(atoms: [Atom], listed: [Located], to_fractions: Cell) -> Bool {
  atoms.size == listed.size
    and listed.map(one => one.point).min() is some(origin)
    and in_fractions(origin, to_fractions) is some(start)
    and every at, one in listed { atom_at(one, origin, start, to_fractions) == atoms[at] }
}

// Only used where the atom is known to be in range.
spec fn placed(one: Located, origin: Wide, start: Steps, to_fractions: Cell) -> Atom {
  atom_at(one, origin, start, to_fractions) else Atom { element: 1, x: 0, y: 0, z: 0 }
}
