// Screens predicted structures against a collection: narrows the candidates, and compares the rest.
import parallel
import ./comparison { Closeness, Likeness, Subject }
import ./composition { Ratio, ratio }
import ./search { Settings }
import ./structures { Structure }
import ./transformations

pub data Screening {
  findings: List<Likeness>,  // Matches come before near matches, and the closest of each first.
  same_composition: Int,     // How many references have the same ratio of elements.
  compared: Int,             // How many of those have a volume per atom that's close enough.
  is_complete: Bool,
}

// None means that no match was found.
pub fn Screening.verdict(self) -> Closeness? { @findings.first()?.closeness }

// Each finding keeps its promise about this prediction and a reference of the collection.
pub spec fn Screening.is_sound(
  self,
  predicted: Structure,
  references: [Structure],
  settings: Settings,
) -> Bool {
  every finding in @findings {
    any reference in references { finding.is_sound(predicted, reference, settings) }
  }
}

// No finding comes after a worse one.
pub spec fn is_ranked(findings: [Likeness]) -> Bool {
  every later in 0..findings.size {
    every earlier in 0..later { not is_better(findings[later], findings[earlier]) }
  }
}

spec fn is_better(one: Likeness, other: Likeness) -> Bool {
  if one.closeness != other.closeness { return one.closeness == :matched }
  (ours, theirs) = (one.distance.round_to(3), other.distance.round_to(3))
  ours < theirs or (ours == theirs and one.strain < other.strain)
}

pub fn screen(
  predicted: [Structure],
  references: [Structure],
  settings: Settings,
) -> List<Screening> {
  claim result.size == predicted.size
  claim every at, structure in predicted { result[at].is_sound(structure, references, settings) }
  claim every screening in result { is_ranked(screening.findings) }

  by_ratio = prepare_references(predicted, references, settings)
  parallel.map(predicted, structure => {
    candidates =
      by_ratio.get(ratio(structure.atoms)) else return screen_one(structure, [], settings)
    screen_one(structure, candidates, settings)
  })
}

// Only the references that share a ratio with some prediction are worth preparing.
fn prepare_references(
  predicted: [Structure],
  references: [Structure],
  settings: Settings,
) -> Map<Ratio, List<Subject>> {
  claim every _, group in result {
    every subject in group {
      any reference in references { identical(subject.structure, reference) }
    }
  }

  wanted = Set.of(parallel.map(predicted, structure => ratio(structure.atoms)))
  subjects = parallel.map(references, reference => subject_if_wanted(reference, wanted, settings))
  var by_ratio = Map<Ratio, List<Subject>>()
  for subject in take subjects {
    some(known) = take subject else continue
    by_ratio.get_or_insert(ratio(known.structure.atoms), []).push(known)
  }

  by_ratio
}

fn subject_if_wanted(reference: Structure, wanted: Set<Ratio>, settings: Settings) -> Subject? {
  claim if result is some(subject) { identical(subject.structure, reference) }

  if wanted.has(ratio(reference.atoms)) { Subject.new(reference, settings) } else { none }
}

// The candidates are the references with the prediction's ratio.
fn screen_one(predicted: Structure, candidates: [Subject], settings: Settings) -> Screening {
  claim every finding in result.findings {
    any candidate in candidates { finding.is_sound(predicted, candidate.structure, settings) }
  }

  claim is_ranked(result.findings)

  var screening = Screening {
    findings: [],
    same_composition: candidates.size,
    compared: 0,
    is_complete: true,
  }

  if not candidates.any(reference => is_close_in_volume(predicted, reference.structure, settings)) {
    return screening  // This saves preparing a cell that has collapsed, which is slow.
  }

  subject = Subject.new(predicted, settings)
  for reference in candidates {
    invariant every finding in screening.findings {
      any candidate in candidates { finding.is_sound(predicted, candidate.structure, settings) }
    }

    if not is_close_in_volume(predicted, reference.structure, settings) { continue }

    screening.compared += 1
    outcome = comparison.compare(subject, reference, settings)
    if not outcome.is_complete { screening.is_complete = false }
    if outcome.likeness is some(likeness) { screening.findings.push(likeness) }
  }

  put_in_order(edit screening.findings)
  screening
}

// A strain changes the volume most when it stretches all three ways at once.
fn is_close_in_volume(first: Structure, second: Structure, settings: Settings) -> Bool {
  growth = first.volume_per_atom() / second.volume_per_atom()
  max(growth, 1.0 / growth) <= (1.0 + settings.near.strain + transformations.rounding).powi(3)
}

fn put_in_order(edit findings: List<Likeness>) {
  claim is_ranked(findings) and is_permutation(findings, old findings)

  findings.sort_by(likeness => rank(likeness))
}

// Distances that print alike count as equal, so that the strain decides and not a rounding error.
fn rank(likeness: Likeness) -> (Int, F64, F64) {
  claim not result.1.is_nan()

  (Int(likeness.closeness), likeness.distance.round_to(3), likeness.strain)
}
