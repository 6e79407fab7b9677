// Tells crystals apart by their thickest layer with no atoms, which takes no pairing.
import ./cells { Cell, Vector }
import ./crystals { Crystal }
import ./integers { no_steps }
import ./structures { Wrapped }
import ./transformations { Tolerance, rounding }

// The layer's thickness, in edges of a cube that has the volume per atom, so that it's the same at
// any size. It's 1 if no layer is thicker than that.
pub fn thickest(cell: Cell, form: [Wrapped]) -> F64 {
  crystal = Crystal.new(cell, form)
  edge = (cells.volume(cell) / F64(form.size)).cbrt()
  reciprocal = cells.inverse(crystal.cell).transpose()

  // An empty layer lies along planes of the lattice, and is no thicker than their spacing.
  var best = edge
  for indices in cells.points_near(reciprocal, Vector.zero(), 1.0 / edge) {
    if indices <= no_steps { continue }  // Its opposite gives the same planes.
    spacing = 1.0 / reciprocal.apply(indices.floats()).length()
    if widest_gap(crystal, indices.floats(), best / spacing) is some(gap) { best = gap * spacing }
  }

  best / edge
}

// The widest gap between atoms across these planes, as a fraction of their spacing, if that's over
// `least`. A few atoms usually show that it isn't.
fn widest_gap(crystal: Crystal, indices: Vector, least: F64) -> F64? {
  var gaps: List<(F64, F64)> = [(0.0, 1.0)]
  for spot in crystal.spots {
    across = indices.dot(spot.position - crystal.spots[0].position)
    height = across - across.floor()
    at = gaps.find_where(((low, high)) => low <= height <= high) else continue
    (below, above) = gaps.swap_remove(at)
    if height - below > least { gaps.push((below, height)) }
    if above - height > least { gaps.push((height, above)) }
    if gaps.is_empty() { return none }
  }

  gaps.map(((low, high)) => high - low).max()
}

// Whether two crystals with these layers could be paired, once both have this volume per atom. The
// strain can thin a layer, and so can the atoms on both its sides, but the rest of it stays empty.
pub fn are_close(first: F64, second: F64, volume_per_atom: F64, tolerance: Tolerance) -> Bool {
  moves = 2.0 * (tolerance.distance + rounding) / volume_per_atom.cbrt()
  max(first, second) <= (min(first, second) + moves) * (1.0 + tolerance.strain + rounding)
}
