// A standard form for a crystal's atoms, which is the same whatever their order and origin. The
// search sees only this form, so neither can sway a verdict, even by a rounding error.
import ./structures { Atom, Atoms, Wrapped, whole_cell }

// This runs for every two atoms, so it stays in Ints, which are quicker than `Wrapped.at`'s i128s.
pub fn measured(atom: Atom, origin: Atom) -> Wrapped {
  Wrapped {
    element: atom.element,
    x: (atom.x - origin.x).floor_mod(whole_cell),
    y: (atom.y - origin.y).floor_mod(whole_cell),
    z: (atom.z - origin.z).floor_mod(whole_cell),
  }
}

// The crystal as it looks from one of its atoms.
pub fn view(atoms: [Atom], origin: Atom) -> List<Wrapped> {
  atoms.map(atom => measured(atom, origin)).sorted()
}

// Of the lightest element's atoms, picks the one whose view sorts first.
pub fn origin_of(atoms: Atoms) -> Atom {
  claim atoms.has(result)
  claim every atom in atoms { result.element <= atom.element }
  claim every atom in atoms {
    if atom.element == result.element { not view(atoms, atom) < view(atoms, result) }
  }

  var best = atoms.min_by(atom => atom.element) else panic("there is an atom")
  var best_view = view(atoms, best)
  for at, atom in atoms {
    invariant best_view == view(atoms, best)
    invariant every done in atoms[..at] {
      if done.element == best.element { not view(atoms, done) < best_view }
    }

    if atom.element != best.element { continue }
    seen = view(atoms, atom)
    if seen < best_view { (best, best_view) = (atom, seen) }
  }

  best
}

pub fn form(atoms: Atoms) -> List<Wrapped> { view(atoms, origin_of(atoms)) }

// `after` is `before` moved by (x, y, z), give or take whole cells.
pub spec fn is_moved(before: Atom, after: Atom, x: Int, y: Int, z: Int) -> Bool {
  after.element == before.element
    and (after.x - before.x - x) % whole_cell == 0
    and (after.y - before.y - y) % whole_cell == 0
    and (after.z - before.z - z) % whole_cell == 0
}

// Moving every atom by the same amount, and then listing them in any order, changes nothing.
pub proof fn order_and_origin_are_ignored(
  atoms: Atoms,
  moved: [Atom],
  reordered: Atoms,
  x: Int,
  y: Int,
  z: Int,
) {
  require moved.size == atoms.size
  require every at, atom in atoms { is_moved(atom, moved[at], x, y, z) }
  require is_permutation(reordered, moved)

  claim form(reordered) == form(atoms)

  // Each list's best view is among the other's views, so neither sorts before the other.
  first = origin_of(atoms)
  second = origin_of(reordered)
  first_at = atoms.find(first) else return
  second_at = moved.find(second) else return
  views_agree(atoms, moved, reordered, first_at, x, y, z)
  views_agree(atoms, moved, reordered, second_at, x, y, z)
  prove first.element == second.element
  prove not view(atoms, atoms[second_at]) < view(atoms, first)
  prove not view(reordered, moved[first_at]) < view(reordered, second)
}

proof fn views_agree(
  atoms: Atoms,
  moved: [Atom],
  reordered: Atoms,
  from: Int,
  x: Int,
  y: Int,
  z: Int,
) {
  require moved.size == atoms.size, 0 <= from < atoms.size
  require every at, atom in atoms { is_moved(atom, moved[at], x, y, z) }
  require is_permutation(reordered, moved)

  claim view(reordered, moved[from]) == view(atoms, atoms[from])

  prove every at in 0..atoms.size {
    measured(moved[at], moved[from]) == measured(atoms[at], atoms[from])
  } by {
    measurements_agree(atoms[at], moved[at], atoms[from], moved[from], x, y, z)
  }

  prove moved.map(atom => measured(atom, moved[from]))
    == atoms.map(atom => measured(atom, atoms[from]))

  permutation_map(reordered, moved, atom => measured(atom, moved[from]))
}

proof fn measurements_agree(
  atom: Atom,
  moved: Atom,
  origin: Atom,
  moved_origin: Atom,
  x: Int,
  y: Int,
  z: Int,
) {
  require is_moved(atom, moved, x, y, z), is_moved(origin, moved_origin, x, y, z)

  claim measured(moved, moved_origin) == measured(atom, origin)
}
