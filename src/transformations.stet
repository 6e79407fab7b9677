// The evidence for a match, and the check that it has to pass. The check works from the structures
// as they were written, and uses nothing that the search worked out.
part slots

import ./cells { Cell, Scale, Vector }
import ./integers { Basis, Steps }
import ./soundness { Repeats, cells_in, is_same_atom, leads, lists_each_once }
import ./structures { Structure }

// How far an atom may be from its partner, in Å, and how far the cell may stretch, as a fraction.
pub data Tolerance { distance: F64, strain: F64 }

// The check and the search round differently, so the check allows this much more.
pub const rounding = 1e-6

// One of a structure's atoms, moved by whole cells.
pub data Placed { atom: Int, cell: Steps }

pub data Pair { predicted: Placed, reference: Placed }

// Each structure is repeated along new axes, which gives two cells of nearly the same shape. Adding
// `shift` to a predicted atom's fractional position in its new cell then gives its partner's.
pub data Transformation {
  scale: Scale? = none,  // What the prediction's lengths are multiplied by first, if it's rescaled.
  predicted_axes: Basis,
  reference_axes: Basis,
  shift: Vector,
  pairs: List<Pair>,
}

pub fn Transformation.strain(self, predicted: Structure, reference: Structure) -> F64 {
  cells.strain(@predicted_cell(predicted), repeated(reference, @reference_axes))
}

// Says which atom of the repeated cell this is. Two that are whole repeated cells apart are the
// same.
pub fn Placed.slot(self, axes: Basis) -> (Int, Steps) {
  claim result.0 == @atom and is_remainder(result.1, @cell, axes)

  count = axes.cell_count()
  (@atom, axes.scaled_inverse().apply(@cell).map(n => n.floor_mod(count)))
}

pub fn Transformation.passes_check(
  self,
  predicted: Structure,
  reference: Structure,
  tolerance: Tolerance,
) -> Bool {
  claim if result { soundness.is_sound(self, predicted, reference, tolerance) }

  has_each_once(@pairs.map(pair => pair.predicted), predicted, @predicted_axes)
    and has_each_once(@pairs.map(pair => pair.reference), reference, @reference_axes)
    and @pairs.all(pair => {
      predicted.atoms[pair.predicted.atom].element == reference.atoms[pair.reference.atom].element
    })
    and @has_gaps_within(predicted, reference, tolerance.distance + rounding)
    and @has_strain_under(predicted, reference, tolerance.strain + rounding)
    and @has_fitting_scale(predicted, reference)
}

fn Transformation.has_fitting_scale(self, predicted: Structure, reference: Structure) -> Bool {
  claim result == soundness.scale_fits(self, predicted, reference)

  factor = @scale else return true
  growth = predicted.volume_per_atom() * factor * factor * factor / reference.volume_per_atom()
  (growth - 1.0).abs() <= rounding
}

// Checks the figures that are reported for a transformation, which may be neither low nor high.
pub fn Transformation.has_figures(
  self,
  predicted: Structure,
  reference: Structure,
  distance: F64,
  strain: F64,
) -> Bool {
  claim result == soundness.has_figures(self, predicted, reference, distance, strain)

  @has_gaps_within(predicted, reference, distance + rounding)
    and not @has_gaps_within(predicted, reference, distance - rounding)
    and @has_strain_under(predicted, reference, strain + rounding)
    and not @has_strain_under(predicted, reference, strain - rounding)
}

fn Transformation.has_gaps_within(
  self,
  predicted: Structure,
  reference: Structure,
  limit: F64,
) -> Bool {
  claim result == soundness.gaps_are_within(self, predicted, reference, limit)

  for pair in @pairs {
    some(length) = @gap(pair, predicted, reference) else return false
    if not length <= limit { return false }
  }

  true
}

// How far apart a pair's atoms end up, measured in the reference's cell.
fn Transformation.gap(self, pair: Pair, predicted: Structure, reference: Structure) -> F64? {
  claim identical(result, soundness.gap(self, pair, predicted, reference))

  ours = try position(predicted, @predicted_axes, pair.predicted)
  theirs = try position(reference, @reference_axes, pair.reference)
  repeated(reference, @reference_axes).apply(ours + @shift - theirs).length()
}

fn position(structure: Structure, axes: Basis, placed: Placed) -> Vector? {
  claim identical(result, soundness.place_in(axes, structure, placed))

  written = structure.atoms[placed.atom].position() + placed.cell.floats()
  (try axes.floats().inverse()).apply(written)
}

fn Transformation.predicted_cell(self, predicted: Structure) -> Cell {
  claim identical(result, soundness.predicted_cell(self, predicted))

  cells.scaled(repeated(predicted, @predicted_axes), @scale)
}

fn repeated(structure: Structure, axes: Basis) -> Cell {
  claim identical(result, soundness.repeated(structure, axes))

  structure.cell.times(axes.floats())
}

// The search solves a cubic for the strain. This goes another way, so that they can't share a slip.
fn Transformation.has_strain_under(
  self,
  predicted: Structure,
  reference: Structure,
  limit: F64,
) -> Bool {
  claim result == soundness.strain_is_under(self, predicted, reference, limit)

  from = @predicted_cell(predicted)
  squares = squared_stretch(from, repeated(reference, @reference_axes)) else return false
  most = (1.0 + limit) * (1.0 + limit)
  has_positive_pivots(Cell.identity() * most - squares)
    and has_positive_pivots(squares - Cell.identity() / most)
}

fn squared_stretch(from: Cell, to: Cell) -> Cell? {
  claim identical(result, soundness.squared_stretch(from, to))

  stretch = to.times(try from.inverse())
  stretch.transpose().times(stretch)
}

// Unlike a determinant, elimination keeps its precision when the matrix is nearly singular.
fn has_positive_pivots(matrix: Cell) -> Bool {
  claim result == soundness.is_positive_definite(matrix)

  first = matrix.x
  second = matrix.y - first * (matrix.y.x / first.x)
  partial = matrix.z - first * (matrix.z.x / first.x)
  third = partial - second * (partial.y / second.y)
  first.x > 0.0 and second.y > 0.0 and third.z > 0.0
}

fn has_each_once(placed: [Placed], structure: Structure, axes: Basis) -> Bool {
  claim if result { lists_each_once(placed, structure, axes) }

  if placed.is_empty() or placed.size != structure.atoms.size * axes.cell_count() { return false }
  var seen = Set<(Int, Steps)>()
  for at, one in placed {
    invariant every done in placed[..at] { 0 <= done.atom < structure.atoms.size }
    invariant every done in 0..at {
      any slot in seen {
        slot.0 == placed[done].atom and is_remainder(slot.1, placed[done].cell, axes)
      }
    }

    invariant every later in 0..at {
      every earlier in 0..later { not is_same_atom(placed[earlier], placed[later], axes) }
    }

    slot = one.slot(axes)
    if not 0 <= one.atom < structure.atoms.size or seen.has(slot) { return false }
    prove every earlier in 0..at { not is_same_atom(placed[earlier], one, axes) } by {
      prove every other in seen {
        if other.0 == placed[earlier].atom and is_remainder(other.1, placed[earlier].cell, axes) {
          not is_same_atom(placed[earlier], one, axes)
        }
      } by {
        same_atoms_share_a_slot(placed[earlier], other.1, one, slot.1, axes)
      }
    }

    _ = seen.add(slot)
  }

  true
}
