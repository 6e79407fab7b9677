// What a transformation promises, in terms that only claims use. Nothing here calls the program's
// own arithmetic, so a slip in that breaks a proof and can't change the promise. Keep it that way.
import vectors { vec3 }
import ./cells { Cell, Vector }
import ./integers { Basis, Steps }
import ./structures { Structure }
import ./transformations { Pair, Placed, Tolerance, Transformation }

// Atoms are paired one to one, element for element, within the tolerance, give or take a millionth.
pub spec fn is_sound(
  how: Transformation,
  predicted: Structure,
  reference: Structure,
  tolerance: Tolerance,
) -> Bool {
  lists_each_once(how.pairs.map(pair => pair.predicted), predicted, how.predicted_axes)
    and lists_each_once(how.pairs.map(pair => pair.reference), reference, how.reference_axes)
    and every pair in how.pairs {
      predicted.atoms[pair.predicted.atom].element == reference.atoms[pair.reference.atom].element
    }
    and gaps_are_within(how, predicted, reference, tolerance.distance + 1e-6)
    and strain_is_under(how, predicted, reference, tolerance.strain + 1e-6)
    and scale_fits(how, predicted, reference)
}

// Any scale gives the prediction the reference's volume per atom, give or take a millionth.
pub spec fn scale_fits(how: Transformation, predicted: Structure, reference: Structure) -> Bool {
  opaque
  factor = how.scale else return true
  ours = predicted.cell.determinant().abs() / F64(predicted.atoms.size)
  theirs = reference.cell.determinant().abs() / F64(reference.atoms.size)
  (ours * factor * factor * factor / theirs - 1.0).abs() <= 1e-6
}

// `distance` is the widest gap and `strain` the greatest stretch, give or take a millionth.
pub spec fn has_figures(
  how: Transformation,
  predicted: Structure,
  reference: Structure,
  distance: F64,
  strain: F64,
) -> Bool {
  gaps_are_within(how, predicted, reference, distance + 1e-6)
    and not gaps_are_within(how, predicted, reference, distance - 1e-6)
    and strain_is_under(how, predicted, reference, strain + 1e-6)
    and not strain_is_under(how, predicted, reference, strain - 1e-6)
}

// The list has as many atoms as the repeated cell, and none twice, so it has each exactly once.
pub spec fn lists_each_once(placed: [Placed], structure: Structure, axes: Basis) -> Bool {
  placed.size > 0
    and placed.size == structure.atoms.size * cells_in(axes)
    and every one in placed { 0 <= one.atom < structure.atoms.size }
    and every later in 0..placed.size {
      every earlier in 0..later { not is_same_atom(placed[earlier], placed[later], axes) }
    }
}

// The volume of the new cell, counted in old ones.
pub spec fn cells_in(axes: Basis) -> Int {
  (a, b, c) = (axes.a, axes.b, axes.c)
  forward = a.x * b.y * c.z + a.y * b.z * c.x + a.z * b.x * c.y
  backward = a.z * b.y * c.x + a.x * b.z * c.y + a.y * b.x * c.z
  max(forward - backward, backward - forward)
}

// How many times each of the new axes is taken.
pub spec data Repeats { a: Int, b: Int, c: Int }

// Two copies of an atom are the same atom of the repeated cell if whole new axes lead between them.
pub spec fn is_same_atom(first: Placed, second: Placed, axes: Basis) -> Bool {
  first.atom == second.atom and any repeats: Repeats { leads(first, second, axes, repeats) }
}

pub spec fn leads(from: Placed, to: Placed, axes: Basis, repeats: Repeats) -> Bool {
  to.cell.x == from.cell.x + repeats.a * axes.a.x + repeats.b * axes.b.x + repeats.c * axes.c.x
    and to.cell.y
      == from.cell.y + repeats.a * axes.a.y + repeats.b * axes.b.y + repeats.c * axes.c.y
    and to.cell.z
      == from.cell.z + repeats.a * axes.a.z + repeats.b * axes.b.z + repeats.c * axes.c.z
}

// No atom is more than `limit` Å from its partner, by the recipe in README.md.
pub spec fn gaps_are_within(
  how: Transformation,
  predicted: Structure,
  reference: Structure,
  limit: F64,
) -> Bool {
  every pair in how.pairs {
    gap(how, pair, predicted, reference) is some(length) and length <= limit
  }
}

pub spec fn gap(
  how: Transformation,
  pair: Pair,
  predicted: Structure,
  reference: Structure,
) -> F64? {
  opaque
  ours = try place_in(how.predicted_axes, predicted, pair.predicted)
  theirs = try place_in(how.reference_axes, reference, pair.reference)
  repeated(reference, how.reference_axes).apply(ours + how.shift - theirs).length()
}

// An atom's fractional position in the repeated cell.
pub spec fn place_in(axes: Basis, structure: Structure, placed: Placed) -> Vector? {
  opaque
  atom = try structure.atoms.get(placed.atom)
  written = vec3(F64(atom.x), F64(atom.y), F64(atom.z)) / 1e15
  (try matrix(axes).inverse()).apply(written + vector(placed.cell))
}

// In going from one repeated cell to the other, after any scale, every length, in every direction,
// changes by a factor of less than 1 + `limit`.
pub spec fn strain_is_under(
  how: Transformation,
  predicted: Structure,
  reference: Structure,
  limit: F64,
) -> Bool {
  opaque
  from = predicted_cell(how, predicted)
  squares = squared_stretch(from, repeated(reference, how.reference_axes)) else return false
  most = (1.0 + limit) * (1.0 + limit)
  is_positive_definite(Cell.identity() * most - squares)
    and is_positive_definite(squares - Cell.identity() / most)
}

// A vector v in one cell has the squared length v · (result v) in the other.
pub spec fn squared_stretch(from: Cell, to: Cell) -> Cell? {
  opaque
  stretch = to.times(try from.inverse())
  stretch.transpose().times(stretch)
}

// Whether v · (m v) is positive in every direction v, which it is if completing the squares in x, y
// and z leaves each with a positive weight.
pub spec fn is_positive_definite(m: Cell) -> Bool {
  opaque
  x_weight = m.x.x
  y_weight = m.y.y - m.x.y * (m.y.x / x_weight)
  z_weight = m.z.z
    - m.x.z * (m.z.x / x_weight)
    - (m.y.z - m.x.z * (m.y.x / x_weight)) * ((m.z.y - m.x.y * (m.z.x / x_weight)) / y_weight)
  x_weight > 0.0 and y_weight > 0.0 and z_weight > 0.0
}

pub spec fn predicted_cell(how: Transformation, predicted: Structure) -> Cell {
  opaque
  cell = repeated(predicted, how.predicted_axes)
  if how.scale is some(factor) { cell * factor } else { cell }
}

pub spec fn repeated(structure: Structure, axes: Basis) -> Cell {
  opaque
  structure.cell.times(matrix(axes))
}

spec fn matrix(axes: Basis) -> Cell {
  Cell { x: vector(axes.a), y: vector(axes.b), z: vector(axes.c) }
}

spec fn vector(steps: Steps) -> Vector { vec3(F64(steps.x), F64(steps.y), F64(steps.z)) }
