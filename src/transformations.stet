// The evidence for a match, and the check that it has to pass. The check works from the structures
// as they were written, and uses nothing that the search worked out.
import ./cells { Cell, Vector }
import ./integers { Basis, Steps }
import ./structures { Structure }

// How far an atom may be from its partner, in Å, and how far the cell may stretch, as a fraction.
pub data Tolerance { distance: F64, strain: F64 }

// The check and the search round differently, so the check allows this much more.
pub const rounding = 1e-6

// One of a structure's atoms, moved by whole cells.
pub data Placed { atom: Int, cell: Steps }

pub data Pair { predicted: Placed, reference: Placed }

// Each structure is repeated along new axes, which gives two cells of nearly the same shape. Adding
// `shift` to a predicted atom's fractional position in its new cell then gives its partner's.
pub data Transformation {
  predicted_axes: Basis,
  reference_axes: Basis,
  shift: Vector,
  pairs: List<Pair>,
}

pub fn Transformation.strain(self, predicted: Structure, reference: Structure) -> F64 {
  cells.strain(
    predicted.cell.times(@predicted_axes.floats()),
    reference.cell.times(@reference_axes.floats()),
  )
}

// How far apart a pair's atoms end up, measured in the reference's cell.
pub fn Transformation.distance(
  self,
  pair: Pair,
  predicted: Structure,
  reference: Structure,
) -> F64 {
  gap = position(predicted, @predicted_axes, pair.predicted)
    + @shift
    - position(reference, @reference_axes, pair.reference)
  reference.cell.times(@reference_axes.floats()).apply(gap).length()
}

fn position(structure: Structure, axes: Basis, placed: Placed) -> Vector {
  axes.inverse().apply(structure.atoms[placed.atom].position() + placed.cell.floats())
}

// Says which atom of the repeated cell this is. Two that are whole repeated cells apart are the
// same.
pub fn Placed.slot(self, axes: Basis) -> (Int, Steps) {
  count = axes.cell_count()
  (@atom, axes.scaled_inverse().apply(@cell).map(n => n.floor_mod(count)))
}

// The list has as many atoms as the repeated cell, and none twice, so it has each exactly once.
pub spec fn lists_each_once(placed: [Placed], structure: Structure, axes: Basis) -> Bool {
  placed.size > 0
    and placed.size == structure.atoms.size * axes.cell_count()
    and every one in placed { 0 <= one.atom < structure.atoms.size }
    and every later in 0..placed.size {
      every earlier in 0..later { placed[earlier].slot(axes) != placed[later].slot(axes) }
    }
}

// Atoms are paired one to one, element for element, within the tolerance.
pub spec fn Transformation.is_sound(
  self,
  predicted: Structure,
  reference: Structure,
  tolerance: Tolerance,
) -> Bool {
  lists_each_once(@pairs.map(pair => pair.predicted), predicted, @predicted_axes)
    and lists_each_once(@pairs.map(pair => pair.reference), reference, @reference_axes)
    and @strain(predicted, reference) <= tolerance.strain + rounding
    and every pair in @pairs {
      predicted.atoms[pair.predicted.atom].element == reference.atoms[pair.reference.atom].element
        and @distance(pair, predicted, reference) <= tolerance.distance + rounding
    }
}

pub fn Transformation.passes_check(
  self,
  predicted: Structure,
  reference: Structure,
  tolerance: Tolerance,
) -> Bool {
  claim if result { @is_sound(predicted, reference, tolerance) }

  has_each_once(@pairs.map(pair => pair.predicted), predicted, @predicted_axes)
    and has_each_once(@pairs.map(pair => pair.reference), reference, @reference_axes)
    and @strain(predicted, reference) <= tolerance.strain + rounding
    and @pairs.all(pair => {
      predicted.atoms[pair.predicted.atom].element == reference.atoms[pair.reference.atom].element
        and @distance(pair, predicted, reference) <= tolerance.distance + rounding
    })
}

fn has_each_once(placed: [Placed], structure: Structure, axes: Basis) -> Bool {
  claim if result { lists_each_once(placed, structure, axes) }

  if placed.is_empty() or placed.size != structure.atoms.size * axes.cell_count() { return false }
  var seen = Set<(Int, Steps)>()
  for one in placed {
    slot = one.slot(axes)
    if not 0 <= one.atom < structure.atoms.size or seen.has(slot) { return false }
    _ = seen.add(slot)
  }

  true
}
