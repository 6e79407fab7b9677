// Screens predicted structures against a collection: narrows the candidates, and compares the rest.
import parallel
import ./comparison { Closeness, Likeness, Subject }
import ./composition { Ratio, ratio }
import ./search { Settings }
import ./structures { Structure }
import ./transformations

pub data Screening {
  findings: List<Likeness>,  // Matches come before near matches, and the closest of each first.
  same_composition: Int,     // How many references have the same ratio of elements.
  compared: Int,             // How many of those have a volume per atom that's close enough.
  is_complete: Bool,
}

// None means that no match was found.
pub fn Screening.verdict(self) -> Closeness? { @findings.first()?.closeness }

pub fn screen(
  predicted: [Structure],
  references: [Structure],
  settings: Settings,
) -> List<Screening> {
  claim result.size == predicted.size

  // Only the references that share a ratio with some prediction are worth preparing.
  wanted = Set.of(parallel.map(predicted, structure => ratio(structure.atoms)))
  subjects = parallel.map(references, reference => subject_if_wanted(reference, wanted, settings))
  var by_ratio = Map<Ratio, List<Subject>>()
  for subject in take subjects {
    some(known) = take subject else continue
    by_ratio.get_or_insert(ratio(known.structure.atoms), []).push(known)
  }

  parallel.map(predicted, structure => screen_one(structure, by_ratio, settings))
}

fn subject_if_wanted(reference: Structure, wanted: Set<Ratio>, settings: Settings) -> Subject? {
  if wanted.has(ratio(reference.atoms)) { Subject.new(reference, settings) } else { none }
}

fn screen_one(
  predicted: Structure,
  by_ratio: Map<Ratio, List<Subject>>,
  settings: Settings,
) -> Screening {
  var screening = Screening { findings: [], same_composition: 0, compared: 0, is_complete: true }
  candidates = by_ratio.get(ratio(predicted.atoms)) else return screening
  screening.same_composition = candidates.size
  if not candidates.any(reference => is_close_in_volume(predicted, reference.structure, settings)) {
    return screening  // This saves preparing a cell that has collapsed, which is slow.
  }

  subject = Subject.new(predicted, settings)
  for reference in candidates {
    if not is_close_in_volume(predicted, reference.structure, settings) { continue }

    screening.compared += 1
    outcome = comparison.compare(subject, reference, settings)
    if not outcome.is_complete { screening.is_complete = false }
    if outcome.likeness is some(likeness) { screening.findings.push(likeness) }
  }

  screening.findings.sort_by(likeness => rank(likeness))
  screening
}

// A strain changes the volume most when it stretches all three ways at once.
fn is_close_in_volume(first: Structure, second: Structure, settings: Settings) -> Bool {
  growth = first.volume_per_atom() / second.volume_per_atom()
  max(growth, 1.0 / growth) <= (1.0 + settings.near.strain + transformations.rounding).powi(3)
}

// Distances that print alike count as equal, so that the strain decides and not a rounding error.
fn rank(likeness: Likeness) -> (Int, F64, F64) {
  (Int(likeness.closeness), likeness.distance.round_to(3), likeness.strain)
}
