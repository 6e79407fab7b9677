// Tries a bounded set of ways to line two crystals up, and keeps the one that pairs them best.
import ./cells { Cell }
import ./crystals { Crystal }
import ./fitting
import ./integers { Basis, identity, nearest_int }
import ./pairing { Alignment, Pairing }
import ./settings { Settings }
import ./structures { Wrapped }
import ./tiles { Tile }
import ./transformations { Tolerance }

// A repeat that's exact but for the rounding of its coordinates is within this many Å.
const exact = 0.001

// A strain under this is only the rounding of a cell's axes, and prints as 0.00%.
const no_strain = 0.00005

// Lets a distance or a strain that's exactly at the tolerance pass. It's less than the check
// allows, and more than the 3e-8 that a strain can be off by when two of its stretches are equal.
const slack = transformations.rounding / 10.0

// No two atoms of one element are closer than `spacing` Å.
pub data Prepared { crystal: Crystal, tiles: List<Tile>, spacing: F64 }

pub fn prepare(cell: Cell, form: [Wrapped], settings: Settings) -> Prepared {
  crystal = Crystal.new(cell, form)
  spacing = crystal.spacing(most: 4.1 * settings.near.distance)  // Any more is never crowded.
  Prepared { tiles: tiles.tiles_of(crystal, repeat_limits(settings)), spacing, crystal }
}

// A wide limit can take a chance likeness for a repeat, and so hide the true tile. These narrower
// ones, in Å, find it first.
const rungs = [exact, 0.1, 0.2, 0.4, 0.8, 1.6]

fn repeat_limits(settings: Settings) -> List<F64> {
  widest = repeat_limit(settings.near)
  var limits = rungs.filter(rung => rung < widest) + [repeat_limit(settings.close), widest]
  limits.sort_by(limit => limit)
  limits.dedup()
  limits
}

// If each atom is within some distance of a repeating crystal, it repeats to within twice that.
// The distance is measured in the reference's cell, and a prediction's own may be longer.
fn repeat_limit(tolerance: Tolerance) -> F64 {
  2.0 * (tolerance.distance + slack) * (1.0 + tolerance.strain + slack)
}

// What a search had too many of to try them all.
pub data Untried { fits: Bool = false, pairings: Bool = false }

pub fn Untried.is_empty(self) -> Bool { not @fits and not @pairings }

pub fn Untried.plus(self, other: Untried) -> Untried {
  Untried { fits: @fits or other.fits, pairings: @pairings or other.pairings }
}

pub data Outcome { best: Pairing?, untried: Untried }

pub fn search(
  predicted: Prepared,
  reference: Prepared,
  tolerance: Tolerance,
  settings: Settings,
) -> Outcome {
  (maps, has_all_fits) = cell_maps(predicted, reference, tolerance, settings.max_repeat)
  alignments = simplest_first(maps, predicted.crystal.cell, reference.crystal.cell)
  (best, has_all_pairings) = pairing.closest(
    predicted.crystal,
    reference.crystal,
    reference.spacing,
    alignments,
    tolerance.distance + slack,
    settings.budget,
  )

  Outcome { best, untried: Untried { fits: not has_all_fits, pairings: not has_all_pairings } }
}

pub fn is_within(
  found: Pairing,
  predicted: Prepared,
  reference: Prepared,
  limit: Tolerance,
) -> Bool {
  strain = cells.strain(
    predicted.crystal.cell.times(found.alignment.predicted_axes.floats()),
    reference.crystal.cell.times(found.alignment.reference_axes.floats()),
  )

  found.distance <= limit.distance + slack and strain <= limit.strain + slack
}

// Lists the ways to line the cells up, and says whether that's all of them.
fn cell_maps(
  predicted: Prepared,
  reference: Prepared,
  tolerance: Tolerance,
  max_repeat: Int,
) -> (List<CellMap>, Bool) {
  var maps = Set<CellMap>(), is_complete = true
  for ours in predicted.tiles {
    for theirs in reference.tiles {
      is_ours_larger = ours.atom_count >= theirs.atom_count
      (small, large) = if is_ours_larger { (theirs, ours) } else { (ours, theirs) }
      count = large.atom_count / small.atom_count
      if large.atom_count % small.atom_count != 0 or count > max_repeat { continue }

      fits = fitting.fits(small.cell, large.cell, count, tolerance.strain + slack)
      is_complete = is_complete and fits.is_complete
      for fit in fits.bases {
        _ = maps.add(
          if is_ours_larger {
            CellMap.new(fit.times(ours.whole), theirs.whole)
          } else {
            CellMap.new(ours.whole, fit.times(theirs.whole))
          }
        )
      }
    }
  }

  (maps.keys(), is_complete)
}

// The predicted cell's axes in steps along the reference's, as fractions in their lowest terms.
data CellMap { numerators: Basis, denominator: Int }

// Takes both crystals' axes, in steps along a tile that they share.
fn CellMap.new(predicted: Basis, reference: Basis) -> CellMap {
  raw = reference.scaled_inverse().times(predicted)
  common = reference.cell_count().gcd(raw.a.gcd()).gcd(raw.b.gcd()).gcd(raw.c.gcd())
  CellMap { numerators: divided(raw, common), denominator: reference.cell_count() / common }
}

fn divided(basis: Basis, divisor: Int) -> Basis { basis.map(axis => axis.map(n => n / divisor)) }

// The smallest cell that's a repeat of both crystals' cells.
fn CellMap.alignment(self, predicted: Cell) -> Alignment {
  rows = @numerators.transpose()
  var axes = identity
  for row in [rows.a, rows.b, rows.c] {
    axes = cells.shortest_basis(predicted, axes.restricted(row, @denominator))
  }

  Alignment { predicted_axes: axes, reference_axes: divided(@numerators.times(axes), @denominator) }
}

// Of two alignments that pair equally well, the first is reported. So this puts any with no strain
// first, then the smallest cell, the least strain, and the axes that are most nearly as they were.
fn simplest_first(maps: [CellMap], predicted: Cell, reference: Cell) -> List<Alignment> {
  var ranked = maps.map(map => {
    alignment = map.alignment(predicted)
    strain =
      cells.strain(predicted, reference.times(map.numerators.floats()) / F64(map.denominator))
    trace = map.numerators.a.x + map.numerators.b.y + map.numerators.c.z
    size = alignment.predicted_axes.cell_count()
    ((strain >= no_strain, size, nearest_int(strain * 1e6), -trace), alignment)
  })

  ranked.sort_by(((rank, _)) => rank)
  ranked.map(((_, alignment)) => alignment)
}
