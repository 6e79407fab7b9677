// The proof that two copies of an atom with different slots are different atoms of a repeated cell.
part of transformations

// The volume of the box on three vectors, which is negative if they're left-handed.
spec fn volume(a: Steps, b: Steps, c: Steps) -> Int {
  a.x * (b.y * c.z - b.z * c.y) + a.y * (b.z * c.x - b.x * c.z) + a.z * (b.x * c.y - b.y * c.x)
}

// What's left of `cell` once whole new axes are taken away, by Cramer's rule.
spec fn is_remainder(left: Steps, cell: Steps, axes: Basis) -> Bool {
  opaque
  count = cells_in(axes)
  sign = if volume(axes.a, axes.b, axes.c) < 0 { -1 } else { 1 }
  count > 0
    and left.x == (sign * volume(cell, axes.b, axes.c)).floor_mod(count)
    and left.y == (sign * volume(axes.a, cell, axes.c)).floor_mod(count)
    and left.z == (sign * volume(axes.a, axes.b, cell)).floor_mod(count)
}

proof fn same_atoms_share_a_slot(
  first: Placed,
  first_left: Steps,
  second: Placed,
  second_left: Steps,
  axes: Basis,
) {
  require is_remainder(first_left, first.cell, axes), is_remainder(second_left, second.cell, axes)

  claim if is_same_atom(first, second, axes) { first_left == second_left }

  prove every repeats: Repeats {
    if leads(first, second, axes, repeats) { first_left == second_left }
  } by {
    (a, b, c) = (axes.a, axes.b, axes.c)
    whole = volume(a, b, c)
    sign = if whole < 0 { -1 } else { 1 }
    prove cells_in(axes) == sign * whole  // The count of cells is the volume's size.

    // Whole new axes change each of the three volumes by a multiple of the cell's.
    prove volume(second.cell, b, c) == volume(first.cell, b, c) + repeats.a * whole
    prove volume(a, second.cell, c) == volume(a, first.cell, c) + repeats.b * whole  // Along b.
    prove volume(a, b, second.cell) == volume(a, b, first.cell) + repeats.c * whole  // Along c.
    multiples_leave_nothing(
      sign * volume(first.cell, b, c),
      sign * volume(second.cell, b, c),
      repeats.a,
      cells_in(axes),
    )
    multiples_leave_nothing(
      sign * volume(a, first.cell, c),
      sign * volume(a, second.cell, c),
      repeats.b,
      cells_in(axes),
    )
    multiples_leave_nothing(
      sign * volume(a, b, first.cell),
      sign * volume(a, b, second.cell),
      repeats.c,
      cells_in(axes),
    )
  }
}

proof fn multiples_leave_nothing(from: Int, to: Int, times: Int, count: Int) {
  require count > 0, to == from + times * count

  claim to.floor_mod(count) == from.floor_mod(count)
}
