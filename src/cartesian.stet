// Converts Cartesian positions to fractional ones. That takes floats, so each atom is first
// measured, exactly, from the one that sorts first. The rounding errors between atoms are then the
// same wherever the origin is.
part cartesian_invariance

import vectors { vec3 }
import ./cells { Cell, Vector }
import ./comparison { is_rewriting, is_rewritten }
import ./elements { Element }
import ./integers { Steps, Wide, steps }
import ./standard
import ./structures { Atom, Invalid, Structure, whole_cell }

const places = 24
const per_unit = 1e24

// A scale multiplies what the last place is worth, and beyond this it would blur the atoms.
const largest_scale = 1e12

// The point is as it was written, before any scale, and is a count of its last kept place.
pub data Located { element: Element, point: Wide }

pub fn parse_point(x: Str, y: Str, z: Str) -> Wide? {
  Wide {
    x: try structures.rounded(x, places),
    y: try structures.rounded(y, places),
    z: try structures.rounded(z, places),
  }
}

// `scale` multiplies each of a point's coordinates, to give Å.
pub fn structure(name: Str, cell: Cell, scale: Vector, listed: [Located]) -> Structure {
  claim if succeeds {
    identical(result.cell, cell) and is_converted(result.atoms, listed, conversion(cell, scale))
  }

  if max(scale.x, max(scale.y, scale.z)) > largest_scale {
    fail Invalid { reason: "the scale is too large for Cartesian positions" }
  }

  atoms = converted(listed, conversion(cell, scale))
    else fail Invalid { reason: "a position is more than 1000 cells from the origin" }

  Structure.new(name, cell, atoms)
}

fn conversion(cell: Cell, scale: Vector) -> Cell {
  cells.inverse(cell).times(Cell.from_scale(scale))
}

fn converted(listed: [Located], to_fractions: Cell) -> List<Atom>? {
  claim if result is some(atoms) and atoms.size > 0 { is_converted(atoms, listed, to_fractions) }

  origin = listed.map(one => one.point).min() else return []
  start = try in_fractions(origin, to_fractions)
  var atoms = List<Atom>()
  for at, one in listed {
    invariant atoms.size == at
    invariant every done in 0..at {
      atom_at(listed[done], origin, start, to_fractions) == atoms[done]
    }

    atoms.push(try atom_at(one, origin, start, to_fractions))
  }

  atoms
}

// `start` is the origin's own fractional position.
fn atom_at(one: Located, origin: Wide, start: Steps, to_fractions: Cell) -> Atom? {
  way = try in_fractions(one.point.minus(origin), to_fractions)
  Atom.at(one.element, start.plus(way).wide())
}

// Returns none if it's farther than any two coordinates are apart.
fn in_fractions(point: Wide, to_fractions: Cell) -> Steps? {
  written = vec3(F64(point.x), F64(point.y), F64(point.z)) / per_unit
  counts = (to_fractions.apply(written) * F64(whole_cell)).map(n => n.round())
  limit = 2001 * whole_cell
  steps(
    try counts.x.to_int(-limit, limit),
    try counts.y.to_int(-limit, limit),
    try counts.z.to_int(-limit, limit),
  )
}
