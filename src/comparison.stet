// Compares one predicted structure with one reference, and gives checked evidence for a match.
part invariance

import ./cells { Scale, Vector }
import ./composition { shares_are_equal }
import ./integers { Basis, Steps, identity, nearest_int, steps }
import ./pairing { Pairing }
import ./search { Prepared, Untried }
import ./settings { Settings }
import ./soundness
import ./standard
import ./structures { Atom, Structure, whole_cell }
import ./transformations { Pair, Placed, Tolerance, Transformation }
import ./vacuum

pub table Closeness | label: Str {
  matched           | "match"
  near              | "near match"
}

pub fn Closeness.tolerance(self, settings: Settings) -> Tolerance {
  match self {
    :matched => settings.close
    :near => settings.near
  }
}

// A structure, with what's the same about it at any size.
type Subject {
  structure: Structure,
  origin: Atom,       // Its standard form is measured from this atom.
  empty_layer: F64?,  // Its thickest, which is only measured for rescaling.
}

fn Subject.new(structure: Structure, settings: Settings) -> Subject {
  origin = standard.origin_of(structure.atoms)
  empty_layer: F64? = if settings.rescales {
    vacuum.thickest(structure.cell, standard.view(structure.atoms, origin))
  } else {
    none
  }

  Subject { structure, origin, empty_layer }
}

fn Subject.prepare(self, scale: Scale?, settings: Settings) -> Prepared {
  form = standard.view(@structure.atoms, @origin)
  search.prepare(cells.scaled(@structure.cell, scale), form, settings)
}

// It was made from its own structure, with these settings.
spec fn Subject.is_ready(self, settings: Settings) -> Bool {
  opaque
  Subject.new(@structure, settings) returns _ and identical(self, Subject.new(@structure, settings))
}

// It's what the search would make of the structure's standard form, at this scale.
spec fn Subject.gives(self, prepared: Prepared, scale: Scale?, settings: Settings) -> Bool {
  opaque
  (cell, form) = (cells.scaled(@structure.cell, scale), standard.form(@structure.atoms))
  search.prepare(cell, form, settings) returns _
    and identical(prepared, search.prepare(cell, form, settings))
}

// A reference is only seen at its own size, so it's prepared once for all of its comparisons.
pub type Reference { subject: Subject, prepared: Prepared }

pub fn Reference.new(structure: Structure, settings: Settings) -> Reference {
  claim identical(result.structure(), structure) and result.is_ready(settings)

  subject = Subject.new(structure, settings)
  Reference { prepared: subject.prepare(none, settings), subject }
}

pub fn Reference.structure(self) -> read Structure { @subject.structure }

pub spec fn Reference.is_ready(self, settings: Settings) -> Bool {
  @subject.is_ready(settings) and @subject.gives(@prepared, none, settings)
}

// A prediction isn't prepared until a search needs it. Which smaller cells a crystal repeats is
// judged in Å, so it's prepared afresh whenever its scale changes.
pub type Prediction { subject: Subject, scale: Scale? = none, prepared: Prepared? = none }

pub fn Prediction.new(structure: Structure, settings: Settings) -> Prediction {
  claim identical(result.structure(), structure) and result.is_ready(settings)

  Prediction { subject: Subject.new(structure, settings) }
}

pub fn Prediction.structure(self) -> read Structure { @subject.structure }

pub spec fn Prediction.is_ready(self, settings: Settings) -> Bool {
  @subject.is_ready(settings)
    and if @prepared is some(prepared) { @subject.gives(prepared, @scale, settings) }
}

fn Prediction.prepare_at(edit self, scale: Scale?, settings: Settings) {
  claim identical(@subject, old @subject) and @prepared is not none
  claim if (old self).is_ready(settings) { @is_ready(settings) and identical(@scale, scale) }

  if @prepared is not none and scale == @scale { return }
  @prepared = @subject.prepare(scale, settings)
  @scale = scale
}

// What a prediction's lengths are multiplied by before it's compared with this reference.
fn scale_for(predicted: Structure, reference: Structure, settings: Settings) -> Scale? {
  if not settings.rescales { return none }
  (reference.volume_per_atom() / predicted.volume_per_atom()).cbrt()
}

// Findings are sorted by these, which a NaN would upset.
type Figure = F64 where not it.is_nan()

// Only `compare` can make one of these, so nothing can be reported that hasn't passed its check.
pub type Likeness {
  pub readonly reference: Text,  // Its name.
  pub readonly closeness: Closeness,
  pub readonly distance: Figure,  // The widest gap between paired atoms, in Å.
  pub readonly strain: Figure,
  pub readonly transformation: Transformation,
}

// What a match or a near match promises about the two structures.
pub spec fn Likeness.is_sound(
  self,
  predicted: Structure,
  reference: Structure,
  settings: Settings,
) -> Bool {
  opaque
  @reference == reference.name
    and shares_are_equal(predicted.atoms, reference.atoms)
    and (@transformation.scale is not none) == settings.rescales
    and soundness.is_sound(
      @transformation,
      predicted,
      reference,
      if @closeness == :matched { settings.close } else { settings.near },
    )
    and soundness.has_figures(@transformation, predicted, reference, @distance, @strain)
}

pub data Comparison { likeness: Likeness?, untried: Untried }

pub fn compare(edit predicted: Prediction, reference: Reference, settings: Settings) -> Comparison {
  claim identical(predicted.structure(), (old predicted).structure())
  claim if result.likeness is some(likeness) {
    likeness.is_sound(predicted.structure(), reference.structure(), settings)
  }

  claim if (old predicted).is_ready(settings) and reference.is_ready(settings) {
    predicted.is_ready(settings)
      and result.likeness?.closeness
        == verdict_between(predicted.structure(), reference.structure(), settings)
  }

  if not could_pair(predicted.subject, reference.subject, settings) {
    return Comparison { likeness: none, untried: Untried {} }
  }

  scale = scale_for(predicted.structure(), reference.structure(), settings)
  predicted.prepare_at(scale, settings)
  prepared = predicted.prepared else panic("it was just prepared")
  Judgment { found, untried } = judge(prepared, reference.prepared, settings)
  some(one) = found else return Comparison { likeness: none, untried }

  (ours, theirs) = (predicted.subject.frame(prepared), reference.subject.frame(reference.prepared))
  how = as_written(one.best, scale, ours, theirs)
  Comparison {
    likeness: checked(one, how, predicted.structure(), reference.structure(), settings),
    untried,
  }
}

// Rescaling squeezes a sheet that has more vacuum than the reference, and then its atoms are so
// crowded that it's slow to prepare. Comparing the empty layers rules most of those out first.
fn could_pair(predicted: Subject, reference: Subject, settings: Settings) -> Bool {
  if (predicted.empty_layer, reference.empty_layer) is (some(ours), some(theirs))
      and not vacuum.are_close(ours, theirs, reference.structure.volume_per_atom(), settings.near) {
    return false
  }

  composition.have_same_ratio(predicted.structure.atoms, reference.structure.atoms)
}

fn checked(
  found: Found,
  take transformation: Transformation,
  predicted: Structure,
  reference: Structure,
  settings: Settings,
) -> Likeness {
  claim result.closeness == found.closeness and identical(result.transformation, old transformation)
  claim if shares_are_equal(predicted.atoms, reference.atoms)
      and (result.transformation.scale is not none) == settings.rescales {
    result.is_sound(predicted, reference, settings)
  }

  if not transformation.passes_check(predicted, reference, found.closeness.tolerance(settings)) {
    panic("the search found a transformation that fails its check")
  }

  // The search's distance is kept because order and origin can't sway it, even by a rounding error.
  (distance, strain) = (found.best.distance, transformation.strain(predicted, reference))
  if not transformation.has_figures(predicted, reference, distance, strain) {
    panic("the search's distance or strain isn't its transformation's")
  }

  Likeness {
    reference: reference.name,
    closeness: found.closeness,
    distance,
    strain,
    transformation,
  }
}

// What comparing two structures comes to. It depends on nothing but their ratios, their cells and
// their standard forms.
pub spec fn verdict_between(
  predicted: Structure,
  reference: Structure,
  settings: Settings,
) -> Closeness? {
  opaque

  claim if result is not none { shares_are_equal(predicted.atoms, reference.atoms) }

  if not shares_are_equal(predicted.atoms, reference.atoms) { return none }
  if settings.rescales
      and not vacuum.are_close(
        vacuum.thickest(predicted.cell, standard.form(predicted.atoms)),
        vacuum.thickest(reference.cell, standard.form(reference.atoms)),
        reference.volume_per_atom(),
        settings.near,
      ) {
    return none
  }

  cell = cells.scaled(predicted.cell, scale_for(predicted, reference, settings))
  ours = search.prepare(cell, standard.form(predicted.atoms), settings)
  theirs = search.prepare(reference.cell, standard.form(reference.atoms), settings)
  judge(ours, theirs, settings).found?.closeness
}

data Found { closeness: Closeness, best: Pairing }

data Judgment { found: Found?, untried: Untried }

// Searches for a match, and failing that for a near match.
fn judge(predicted: Prepared, reference: Prepared, settings: Settings) -> Judgment {
  close = search.search(predicted, reference, settings.close, settings)
  if close.best is some(best) {
    return Judgment { found: Found { closeness: :matched, best }, untried: close.untried }
  }

  near = search.search(predicted, reference, settings.near, settings)
  untried = close.untried.plus(near.untried)
  best = near.best else return Judgment { found: none, untried }

  // This search may reach a match that the first one gave up on.
  is_match = close.untried.pairings and search.is_within(best, predicted, reference, settings.close)
  Judgment { found: Found { closeness: if is_match { :matched } else { :near }, best }, untried }
}

// Restates a pairing in terms of the axes, origins and atom order that the user wrote.
fn as_written(best: Pairing, scale: Scale?, predicted: Frame, reference: Frame) -> Transformation {
  claim identical(result.scale, scale)

  (predicted_axes, reference_axes) = tidied(
    predicted.axes.times(best.alignment.predicted_axes),
    reference.axes.times(best.alignment.reference_axes),
  )

  moved = reference.axes.floats().apply(best.shift) + reference.origin
  shift = reference_axes.inverse().apply(moved) - predicted_axes.inverse().apply(predicted.origin)
  whole_shift = steps(nearest_int(shift.x), nearest_int(shift.y), nearest_int(shift.z))

  var pairs = best.links.map(link => {
    partner = reference.written(link.partner.placed)
    Pair {
      predicted: predicted.written(link.predicted),
      reference: Placed { ..partner, cell: partner.cell.minus(reference_axes.apply(whole_shift)) },
    }
  })

  pairs.sort_by(pair => pair.predicted.atom)
  Transformation {
    scale,
    predicted_axes,
    reference_axes,
    shift: shift - whole_shift.floats(),
    pairs,
  }
}

// Keeps the predicted axes as written if they needn't be repeated, which is easier to read. Axes
// that are sheared by many cells would cost the check its precision, so those stay shortened.
fn tidied(predicted: Basis, reference: Basis) -> (Basis, Basis) {
  is_sheared = [predicted.a, predicted.b, predicted.c].any(axis => axis.dot(axis) > 25)
  if predicted.cell_count() > 1 or is_sheared { return (predicted, reference) }
  (identity, reference.times(predicted.scaled_inverse()))
}

// Where the search's axes, origin and atoms are, in the structure as it was written.
data Frame { axes: Basis, origin: Vector, atoms: List<Placed> }

fn Subject.frame(self, prepared: Prepared) -> Frame {
  corner = @origin.wrapped()
  atoms = @structure.atoms
  var placed = List.filled_by(atoms.size, at => {
    offset = steps(atoms[at].x - corner.x, atoms[at].y - corner.y, atoms[at].z - corner.z)
    Placed { atom: at, cell: offset.map(n => -n.floor_div(whole_cell)) }
  })

  placed.sort_by(one => standard.measured(atoms[one.atom], @origin))
  Frame { axes: prepared.crystal.axes, origin: corner.position(), atoms: placed }
}

fn Frame.written(self, spot: Placed) -> Placed {
  atom = @atoms[spot.atom]
  Placed { ..atom, cell: atom.cell.plus(@axes.apply(spot.cell)) }
}
