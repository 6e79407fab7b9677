// Compares one predicted structure with one reference, and gives checked evidence for a match.
part invariance

import ./cells { Scale }
import ./composition { shares_are_equal }
import ./integers { Basis, Steps, identity, nearest_int, steps }
import ./pairing { Pairing }
import ./search { Prepared, Untried }
import ./settings { Settings }
import ./soundness
import ./standard
import ./structures { Atom, Structure, whole_cell }
import ./transformations { Pair, Placed, Tolerance, Transformation }
import ./vacuum

pub table Closeness | label: Str {
  matched           | "match"
  near              | "near match"
}

pub fn Closeness.tolerance(self, settings: Settings) -> Tolerance {
  match self {
    :matched => settings.close
    :near => settings.near
  }
}

// What a prediction's lengths are multiplied by before it's compared with this reference.
pub fn scale_for(predicted: Structure, reference: Structure, settings: Settings) -> Scale? {
  if not settings.rescales { return none }
  (reference.volume_per_atom() / predicted.volume_per_atom()).cbrt()
}

// What's the same about a structure at any size. Its vacuum is only measured for rescaling.
pub type Outline { origin: Atom, vacuum: F64? }

pub spec fn Outline.is_of(self, structure: Structure, settings: Settings) -> Bool {
  opaque
  Outline.new(structure, settings) returns _ and identical(self, Outline.new(structure, settings))
}

pub fn Outline.new(structure: Structure, settings: Settings) -> Outline {
  origin = standard.origin_of(structure.atoms)
  if not settings.rescales { return Outline { origin, vacuum: none } }
  Outline {
    origin,
    vacuum: vacuum.thickest(structure.cell, standard.view(structure.atoms, origin)),
  }
}

// Rescaling squeezes a sheet that has more vacuum than the reference, and then its atoms are so
// crowded that it's slow to prepare. This rules most of those out first.
pub fn Outline.could_pair(self, reference: Subject, settings: Settings) -> Bool {
  (some(ours), some(theirs)) = (@vacuum, reference.outline.vacuum) else return true
  vacuum.are_close(ours, theirs, reference.structure.volume_per_atom(), settings.near)
}

// A structure that's ready to be compared with many others. The search sees it at `scale`.
pub type Subject {
  pub readonly structure: Structure,
  pub readonly scale: Scale?,
  pub readonly outline: Outline,
  prepared: Prepared,
}

// It was prepared from its own structure, with these settings, at this scale.
pub spec fn Subject.is_ready(self, settings: Settings, scale: Scale?) -> Bool {
  opaque
  (cell, sites) = (cells.scaled(@structure.cell, scale), standard.sites(@structure.atoms))
  identical(@scale, scale)
    and @outline.is_of(@structure, settings)
    and search.prepare(cell, sites, settings) returns _
    and identical(@prepared, search.prepare(cell, sites, settings))
}

pub fn Subject.new(structure: Structure, settings: Settings, scale: Scale? = none) -> Subject {
  claim identical(result.structure, structure) and result.is_ready(settings, scale)

  Subject.outlined(structure, Outline.new(structure, settings), settings, scale)
}

pub fn Subject.outlined(
  structure: Structure,
  outline: Outline,
  settings: Settings,
  scale: Scale?,
) -> Subject {
  proved require outline.is_of(structure, settings)
  claim identical(result.structure, structure) and result.is_ready(settings, scale)

  prepared = prepare(structure, outline.origin, scale, settings)
  Subject { structure, scale, outline, prepared }
}

// Which smaller cells a crystal repeats is judged in Å, so each size has to be prepared afresh.
pub fn Subject.set_scale(edit self, scale: Scale?, settings: Settings) {
  proved require @is_ready(settings, @scale)
  claim identical(@structure, old @structure) and @is_ready(settings, scale)

  if scale == @scale { return }
  @prepared = prepare(@structure, @outline.origin, scale, settings)
  @scale = scale
}

fn prepare(structure: Structure, origin: Atom, scale: Scale?, settings: Settings) -> Prepared {
  sites = standard.view(structure.atoms, origin)
  search.prepare(cells.scaled(structure.cell, scale), sites, settings)
}

// Findings are sorted by these, which a NaN would upset.
type Figure = F64 where not it.is_nan()

// Only `compare` can make one of these, so nothing can be reported that hasn't passed its check.
pub type Likeness {
  pub readonly reference: Text,  // Its name.
  pub readonly closeness: Closeness,
  pub readonly distance: Figure,  // The widest gap between paired atoms, in Å.
  pub readonly strain: Figure,
  pub readonly transformation: Transformation,
}

// What a match or a near match promises about the two structures.
pub spec fn Likeness.is_sound(
  self,
  predicted: Structure,
  reference: Structure,
  settings: Settings,
) -> Bool {
  opaque
  @reference == reference.name
    and shares_are_equal(predicted.atoms, reference.atoms)
    and (@transformation.scale is not none) == settings.rescales
    and soundness.is_sound(
      @transformation,
      predicted,
      reference,
      if @closeness == :matched { settings.close } else { settings.near },
    )
    and soundness.has_figures(@transformation, predicted, reference, @distance, @strain)
}

pub data Comparison { likeness: Likeness?, untried: Untried }

pub fn compare(predicted: Subject, reference: Subject, settings: Settings) -> Comparison {
  require (predicted.scale is not none) == settings.rescales
  claim if result.likeness is some(likeness) {
    likeness.is_sound(predicted.structure, reference.structure, settings)
  }

  claim if predicted.is_ready(
    settings,
    scale_for(predicted.structure, reference.structure, settings),
  ) and reference.is_ready(settings, none) {
    result.likeness?.closeness
      == verdict_between(predicted.structure, reference.structure, settings)
  }

  if not composition.have_same_ratio(predicted.structure.atoms, reference.structure.atoms)
      or not predicted.outline.could_pair(reference, settings) {
    return Comparison { likeness: none, untried: Untried {} }
  }

  Judgment { found, untried } = judge(predicted.prepared, reference.prepared, settings)
  some(Found { closeness, best }) = found else return Comparison { likeness: none, untried }
  transformation = as_written(best, predicted, reference)
  tolerance = closeness.tolerance(settings)
  if not transformation.passes_check(predicted.structure, reference.structure, tolerance) {
    panic("the search found a transformation that fails its check")
  }

  // The search's distance is kept because order and origin can't sway it, even by a rounding error.
  strain = transformation.strain(predicted.structure, reference.structure)
  if not transformation.has_figures(
    predicted.structure, reference.structure, best.distance, strain,
  ) {
    panic("the search's distance or strain isn't its transformation's")
  }

  Comparison {
    likeness: Likeness {
      reference: reference.structure.name,
      closeness,
      distance: best.distance,
      strain,
      transformation,
    },
    untried,
  }
}

// What comparing two structures comes to. It depends on nothing but their ratios, their cells and
// their standard forms.
pub spec fn verdict_between(
  predicted: Structure,
  reference: Structure,
  settings: Settings,
) -> Closeness? {
  opaque

  claim if result is not none { shares_are_equal(predicted.atoms, reference.atoms) }

  if not shares_are_equal(predicted.atoms, reference.atoms) { return none }
  if settings.rescales
      and not vacuum.are_close(
        vacuum.thickest(predicted.cell, standard.sites(predicted.atoms)),
        vacuum.thickest(reference.cell, standard.sites(reference.atoms)),
        reference.volume_per_atom(),
        settings.near,
      ) {
    return none
  }

  cell = cells.scaled(predicted.cell, scale_for(predicted, reference, settings))
  ours = search.prepare(cell, standard.sites(predicted.atoms), settings)
  theirs = search.prepare(reference.cell, standard.sites(reference.atoms), settings)
  judge(ours, theirs, settings).found?.closeness
}

data Found { closeness: Closeness, best: Pairing }

data Judgment { found: Found?, untried: Untried }

// Searches for a match, and failing that for a near match.
fn judge(predicted: Prepared, reference: Prepared, settings: Settings) -> Judgment {
  close = search.search(predicted, reference, settings.close, settings)
  if close.best is some(best) {
    return Judgment { found: Found { closeness: :matched, best }, untried: close.untried }
  }

  near = search.search(predicted, reference, settings.near, settings)
  untried = close.untried.plus(near.untried)
  best = near.best else return Judgment { found: none, untried }

  // This search may reach a match that the first one gave up on.
  is_match = close.untried.pairings and search.is_within(best, predicted, reference, settings.close)
  Judgment { found: Found { closeness: if is_match { :matched } else { :near }, best }, untried }
}

// Restates a pairing in terms of the axes, origins and atom order that the user wrote.
fn as_written(best: Pairing, predicted: Subject, reference: Subject) -> Transformation {
  reference_basis = reference.prepared.crystal.axes
  (predicted_axes, reference_axes) = tidied(
    predicted.prepared.crystal.axes.times(best.alignment.predicted_axes),
    reference_basis.times(best.alignment.reference_axes),
  )

  moved = reference_basis.floats().apply(best.shift) + reference.corner().position()
  shift = reference_axes.inverse().apply(moved)
    - predicted_axes.inverse().apply(predicted.corner().position())
  whole_shift = steps(nearest_int(shift.x), nearest_int(shift.y), nearest_int(shift.z))

  (ours, theirs) = (predicted.written_sites(), reference.written_sites())
  var pairs = best.links.map(link => {
    partner = reference.written(theirs, link.partner.placed)
    Pair {
      predicted: predicted.written(ours, link.predicted),
      reference: Placed { ..partner, cell: partner.cell.minus(reference_axes.apply(whole_shift)) },
    }
  })

  pairs.sort_by(pair => pair.predicted.atom)
  Transformation {
    scale: predicted.scale,
    predicted_axes,
    reference_axes,
    shift: shift - whole_shift.floats(),
    pairs,
  }
}

// Keeps the predicted axes as written if they needn't be repeated, which is easier to read. Axes
// that are sheared by many cells would cost the check its precision, so those stay shortened.
fn tidied(predicted: Basis, reference: Basis) -> (Basis, Basis) {
  is_sheared = [predicted.a, predicted.b, predicted.c].any(axis => axis.dot(axis) > 25)
  if predicted.cell_count() > 1 or is_sheared { return (predicted, reference) }
  (identity, reference.times(predicted.scaled_inverse()))
}

// The standard form's origin, inside the written cell.
fn Subject.corner(self) -> standard.Site {
  standard.site(@outline.origin, Atom { ..@outline.origin, x: 0, y: 0, z: 0 })
}

// For each site of the standard form, the written atom that it stands for.
fn Subject.written_sites(self) -> List<Placed> {
  corner = @corner()
  atoms = @structure.atoms
  var placed = List.filled_by(atoms.size, at => {
    offset = steps(atoms[at].x - corner.x, atoms[at].y - corner.y, atoms[at].z - corner.z)
    Placed { atom: at, cell: offset.map(n => -n.floor_div(whole_cell)) }
  })

  placed.sort_by(one => standard.site(atoms[one.atom], @outline.origin))
  placed
}

fn Subject.written(self, sites: [Placed], spot: Placed) -> Placed {
  site = sites[spot.atom]
  Placed { ..site, cell: site.cell.plus(@prepared.crystal.axes.apply(spot.cell)) }
}
