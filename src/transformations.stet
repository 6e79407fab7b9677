// The evidence for a match, and the check that it has to pass. The check works from the structures
// as they were written, and uses nothing that the search worked out.
part slots

import ./cells { Cell, Vector }
import ./integers { Basis, Steps }
import ./soundness { Repeats, cells_in, is_same_atom, leads, lists_each_once }
import ./structures { Structure }

// How far an atom may be from its partner, in Å, and how far the cell may stretch, as a fraction.
pub data Tolerance { distance: F64, strain: F64 }

// The check and the search round differently, so the check allows this much more.
pub const rounding = 1e-6

// One of a structure's atoms, moved by whole cells.
pub data Placed { atom: Int, cell: Steps }

pub data Pair { predicted: Placed, reference: Placed }

// Each structure is repeated along new axes, which gives two cells of nearly the same shape. Adding
// `shift` to a predicted atom's fractional position in its new cell then gives its partner's.
pub data Transformation {
  predicted_axes: Basis,
  reference_axes: Basis,
  shift: Vector,
  pairs: List<Pair>,
}

pub fn Transformation.strain(self, predicted: Structure, reference: Structure) -> F64 {
  cells.strain(
    predicted.cell.times(@predicted_axes.floats()),
    reference.cell.times(@reference_axes.floats()),
  )
}

// How far apart a pair's atoms end up, measured in the reference's cell.
pub fn Transformation.distance(
  self,
  pair: Pair,
  predicted: Structure,
  reference: Structure,
) -> F64 {
  gap = position(predicted, @predicted_axes, pair.predicted)
    + @shift
    - position(reference, @reference_axes, pair.reference)
  reference.cell.times(@reference_axes.floats()).apply(gap).length()
}

fn position(structure: Structure, axes: Basis, placed: Placed) -> Vector {
  axes.inverse().apply(structure.atoms[placed.atom].position() + placed.cell.floats())
}

// Says which atom of the repeated cell this is. Two that are whole repeated cells apart are the
// same.
pub fn Placed.slot(self, axes: Basis) -> (Int, Steps) {
  claim result.0 == @atom and is_remainder(result.1, @cell, axes)

  count = axes.cell_count()
  (@atom, axes.scaled_inverse().apply(@cell).map(n => n.floor_mod(count)))
}

// Atoms are paired one to one, element for element, within the tolerance.
pub spec fn Transformation.is_sound(
  self,
  predicted: Structure,
  reference: Structure,
  tolerance: Tolerance,
) -> Bool {
  lists_each_once(@pairs.map(pair => pair.predicted), predicted, @predicted_axes)
    and lists_each_once(@pairs.map(pair => pair.reference), reference, @reference_axes)
    and @strain(predicted, reference) <= tolerance.strain + rounding
    and every pair in @pairs {
      predicted.atoms[pair.predicted.atom].element == reference.atoms[pair.reference.atom].element
        and @distance(pair, predicted, reference) <= tolerance.distance + rounding
    }
}

pub fn Transformation.passes_check(
  self,
  predicted: Structure,
  reference: Structure,
  tolerance: Tolerance,
) -> Bool {
  claim if result { @is_sound(predicted, reference, tolerance) }

  has_each_once(@pairs.map(pair => pair.predicted), predicted, @predicted_axes)
    and has_each_once(@pairs.map(pair => pair.reference), reference, @reference_axes)
    and @strain(predicted, reference) <= tolerance.strain + rounding
    and @pairs.all(pair => {
      predicted.atoms[pair.predicted.atom].element == reference.atoms[pair.reference.atom].element
        and @distance(pair, predicted, reference) <= tolerance.distance + rounding
    })
}

fn has_each_once(placed: [Placed], structure: Structure, axes: Basis) -> Bool {
  claim if result { lists_each_once(placed, structure, axes) }

  if placed.is_empty() or placed.size != structure.atoms.size * axes.cell_count() { return false }
  var seen = Set<(Int, Steps)>()
  for at, one in placed {
    invariant every done in placed[..at] { 0 <= done.atom < structure.atoms.size }
    invariant every done in 0..at {
      any slot in seen {
        slot.0 == placed[done].atom and is_remainder(slot.1, placed[done].cell, axes)
      }
    }

    invariant every later in 0..at {
      every earlier in 0..later { not is_same_atom(placed[earlier], placed[later], axes) }
    }

    slot = one.slot(axes)
    if not 0 <= one.atom < structure.atoms.size or seen.has(slot) { return false }
    prove every earlier in 0..at { not is_same_atom(placed[earlier], one, axes) } by {
      prove every other in seen {
        if other.0 == placed[earlier].atom and is_remainder(other.1, placed[earlier].cell, axes) {
          not is_same_atom(placed[earlier], one, axes)
        }
      } by {
        same_atoms_share_a_slot(placed[earlier], other.1, one, slot.1, axes)
      }
    }

    _ = seen.add(slot)
  }

  true
}
