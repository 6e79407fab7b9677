// Screens predicted structures against a collection: narrows the candidates, and compares the rest.
part screening_rules

import parallel
import ./comparison { Closeness, Likeness, Subject }
import ./composition { Ratio, lowest_terms, ratio }
import ./integers { Steps }
import ./search { Settings }
import ./structures { Atom, Structure }
import ./transformations

pub data Screening {
  findings: List<Likeness>,  // Matches come before near matches, and the closest of each first.
  same_composition: Int,     // How many references have the same ratio of elements.
  compared: Int,             // How many of those have a volume per atom that's close enough.
  is_complete: Bool,
}

// None means that no match was found.
pub fn Screening.verdict(self) -> Closeness? { @findings.first()?.closeness }

pub fn screen(
  predicted: [Structure],
  references: [Structure],
  settings: Settings,
) -> List<Screening> {
  claim result.size == predicted.size
  claim every at, structure in predicted { result[at].is_sound(structure, references, settings) }
  claim every screening in result { is_ranked(screening.findings) }
  claim every at, structure in predicted {
    result[at].lists_every_verdict(structure, references, settings)
      and result[at].verdict() == best_verdict(structure, references, settings)
  }

  by_ratio = prepare_references(predicted, references, settings)
  collection: ProofOnly<List<Structure>> = proof_only(references)
  parallel.map(predicted, structure => screen_one(structure, by_ratio, collection, settings))
}

// Only the references that share a ratio with some prediction are worth preparing.
fn prepare_references(
  predicted: [Structure],
  references: [Structure],
  settings: Settings,
) -> Map<Ratio, List<Subject>> {
  claim every structure in predicted { covers(result, structure, references, settings) }
  claim every _, group in result {
    every known in group { is_close_to_any(predicted, known.structure, settings) }
  }

  wanted = Set.of(parallel.map(predicted, structure => ratio(structure.atoms)))
  subjects = parallel.map(references, reference => subject_if_wanted(reference, wanted, settings))
  var by_ratio = Map<Ratio, List<Subject>>()
  spec prepared = subjects
  for at, subject in take subjects {
    invariant every _, group in by_ratio {
      every known in group { is_one_of(known, references, settings) }
    }

    invariant every done in 0..at {
      if prepared[done] is not none { is_filed(references[done], by_ratio) }
    }

    some(known) = take subject else continue
    by_ratio.get_or_insert(ratio(known.structure.atoms), []).push(known)
  }

  by_ratio
}

fn subject_if_wanted(reference: Structure, wanted: Set<Ratio>, settings: Settings) -> Subject? {
  claim if result is some(subject) {
    identical(subject.structure, reference) and subject.is_ready(settings)
  }

  claim (result is not none) == any key in wanted { key == lowest_terms(reference.atoms) }

  if wanted.has(ratio(reference.atoms)) { Subject.new(reference, settings) } else { none }
}

fn screen_one(
  predicted: Structure,
  by_ratio: Map<Ratio, List<Subject>>,
  references: ProofOnly<List<Structure>>,
  settings: Settings,
) -> Screening {
  proved require covers(by_ratio, predicted, references, settings)
  claim result.is_sound(predicted, references, settings) and is_ranked(result.findings)
  claim result.lists_every_verdict(predicted, references, settings)
  claim result.verdict() == best_verdict(predicted, references, settings)

  prove every reference in references {
    if verdict_for(predicted, reference, settings) is not none {
      lowest_terms(reference.atoms) == lowest_terms(predicted.atoms)
    }
  } by {
    composition.equal_shares_have_equal_terms(predicted.atoms, reference.atoms)
  }

  candidates =
    by_ratio.get(ratio(predicted.atoms)) else return compare_with_each(predicted, [], settings)
  compare_with_each(predicted, candidates, settings)
}

fn compare_with_each(predicted: Structure, candidates: [Subject], settings: Settings) -> Screening {
  proved require every candidate in candidates { candidate.is_ready(settings) }
  claim every finding in result.findings {
    any candidate in candidates {
      finding.is_sound(predicted, candidate.structure, settings)
        and reports(finding, predicted, candidate.structure, settings)
    }
  }

  claim every candidate in candidates {
    verdict_for(predicted, candidate.structure, settings) is none
      or any finding in result.findings {
        reports(finding, predicted, candidate.structure, settings)
      }
  }

  claim is_ranked(result.findings)

  // Preparing a cell that has collapsed is slow.
  claim before Subject.new(_, _) {
    any candidate in candidates {
      volumes_are_close(predicted, candidate.structure, settings.near.strain)
    }
  }

  var screening = Screening {
    findings: [],
    same_composition: candidates.size,
    compared: 0,
    is_complete: true,
  }

  if not candidates.any(reference => is_close_in_volume(predicted, reference.structure, settings)) {
    return screening  // This saves preparing a cell that has collapsed, which is slow.
  }

  subject = Subject.new(predicted, settings)
  for at, reference in candidates {
    invariant every candidate in candidates[..at] {
      verdict_for(predicted, candidate.structure, settings) is none
        or any finding in screening.findings {
          reports(finding, predicted, candidate.structure, settings)
        }
    }

    if not is_close_in_volume(predicted, reference.structure, settings) { continue }

    screening.compared += 1
    outcome = comparison.compare(subject, reference, settings)
    if not outcome.is_complete { screening.is_complete = false }
    if outcome.likeness is some(likeness) { screening.findings.push(likeness) }
  }

  put_in_order(edit screening.findings)
  screening
}

// A strain changes the volume most when it stretches all three ways at once.
fn is_close_in_volume(first: Structure, second: Structure, settings: Settings) -> Bool {
  claim result == volumes_are_close(first, second, settings.near.strain)

  growth = first.volume_per_atom() / second.volume_per_atom()
  max(growth, 1.0 / growth) <= (1.0 + settings.near.strain + transformations.rounding).powi(3)
}

fn put_in_order(edit findings: List<Likeness>) {
  claim is_ranked(findings) and is_permutation(findings, old findings)

  findings.sort_by(likeness => rank(likeness))
}

// Distances that print alike count as equal, so that the strain decides and not a rounding error.
fn rank(likeness: Likeness) -> (Int, F64, F64) {
  claim not result.1.is_nan()

  (Int(likeness.closeness), likeness.distance.round_to(3), likeness.strain)
}
