// Screens predicted structures against a collection: narrows the candidates, and compares the rest.
part screening_rules

import parallel
import ./comparison { Closeness, Likeness, Prediction, Reference }
import ./composition { Ratio, lowest_terms, ratio }
import ./disorder { Disordered }
import ./integers { Steps }
import ./search { Untried }
import ./settings { Settings }
import ./structures { Atom, Structure }
import ./transformations

pub data Screening {
  findings: List<Likeness>,  // Matches come before near matches, and the closest of each first.
  same_composition: Int,  // How many references have the same ratio of elements.
  compared: Int,  // How many of those are close enough in volume, as all are if rescaled.
  untried: Untried,
  disordered: List<Text> = [],  // The references with its elements that were set aside.
}

// None means that no match was found.
pub fn Screening.verdict(self) -> Closeness? { @findings.first()?.closeness }

pub fn Screening.is_complete(self) -> Bool { @untried.is_empty() }

pub fn screen(
  predicted: [Structure],
  references: [Structure],
  settings: Settings,
  set_aside: [Disordered] = [],
) -> List<Screening> {
  claim result.size == predicted.size
  claim every at, structure in predicted { result[at].is_sound(structure, references, settings) }
  claim every at, structure in predicted {
    result[at].findings.size == count_verdicts(structure, references, settings)
  }

  claim every screening in result { is_ranked(screening.findings) }
  claim every at, structure in predicted {
    result[at].lists_every_verdict(structure, references, settings)
      and result[at].verdict() == best_verdict(structure, references, settings)
  }

  claim every at, structure in predicted {
    result[at].disordered == disorder.names_for(structure.atoms, set_aside)
  }

  by_ratio = prepare_references(predicted, references, settings)
  counts = count_ratios(references)
  collection: ProofOnly<List<Structure>> = proof_only(references)
  names = disorder.names_for_each(predicted, set_aside)
  parallel.filled_by(predicted.size, at => {
    screening = screen_one(predicted[at], by_ratio, counts, collection, settings)
    Screening { ..screening, disordered: names[at] }
  })
}

fn count_ratios(references: [Structure]) -> Map<Ratio, Int> {
  var counts = Map<Ratio, Int>()
  for key in take parallel.map(references, reference => ratio(reference.atoms)) {
    counts.increment(key)
  }

  counts
}

// Only the references that some prediction will be compared with are worth preparing. One whose
// cell has collapsed can take minutes.
fn prepare_references(
  predicted: [Structure],
  references: [Structure],
  settings: Settings,
) -> Map<Ratio, List<Reference>> {
  claim every structure in predicted { covers(result, structure, references, settings) }
  claim every _, group in result {
    every known in group { is_close_to_any(predicted, known.structure(), settings) }
  }

  wanted = grouped_by_ratio(predicted)
  prepared = parallel.map(references, reference => prepared_if_wanted(reference, wanted, settings))
  var by_ratio = Map<Ratio, List<Reference>>()
  spec all = prepared
  for at, one in take prepared {
    invariant every _, group in by_ratio {
      every known in group { is_one_of(known, references, settings) }
    }

    invariant every _, group in by_ratio {
      every known in group { is_close_to_any(predicted, known.structure(), settings) }
    }

    invariant every structure in predicted {
      count_filed(structure, by_ratio, settings)
        == count_verdicts(structure, references[..at], settings)
    }

    invariant every done in 0..at {
      if all[done] is not none { is_filed(references[done], by_ratio) }
    }

    // A reference with a verdict was prepared, and goes in the group that its prediction looks in.
    prove every structure in predicted {
      if verdict_for(structure, references[at], settings) is not none {
        all[at] is not none and lowest_terms(references[at].atoms) == lowest_terms(structure.atoms)
      }
    } by {
      composition.equal_shares_have_equal_terms(structure.atoms, references[at].atoms)
    }

    prove every structure in predicted {
      count_verdicts(structure, references[..at + 1], settings)
        == count_verdicts(structure, references[..at], settings)
          + if verdict_for(structure, references[at], settings) is none { 0 } else { 1 }
    }

    some(known) = take one else continue
    prove identical(known.structure(), references[at])
    add_to_group(edit by_ratio, known)
  }

  by_ratio
}

fn add_to_group(edit by_ratio: Map<Ratio, List<Reference>>, take known: Reference) {
  // It's added once, to its own ratio's group, and nothing else is gained or lost.
  claim every _, group in by_ratio {
    every one in group {
      identical(one, known) or any _, before in old by_ratio {
        any other in before { identical(one, other) }
      }
    }
  }

  claim is_filed(known.structure(), by_ratio)
  claim every reference: Structure {
    if is_filed(reference, old by_ratio) { is_filed(reference, by_ratio) }
  }

  claim every structure: Structure {
    every settings: Settings {
      count_filed(structure, by_ratio, settings)
        == count_filed(structure, old by_ratio, settings)
          + if lowest_terms(known.structure().atoms) == lowest_terms(structure.atoms)
              and verdict_for(structure, known.structure(), settings) is not none {
                1
              } else {
                0
              }
    }
  }

  by_ratio.get_or_insert(ratio(known.structure().atoms), []).push(known)
}

fn grouped_by_ratio(structures: [Structure]) -> Map<Ratio, List<Structure>> {
  claim every structure in structures { is_grouped(structure, result) }
  claim every _, group in result {
    every one in group {
      any structure in structures { identical(one, structure) }
    }
  }

  var groups = Map<Ratio, List<Structure>>()
  for at, structure in structures {
    invariant every done in structures[..at] { is_grouped(done, groups) }

    groups.get_or_insert(ratio(structure.atoms), []).push(structure)
  }

  groups
}

fn prepared_if_wanted(
  reference: Structure,
  wanted: Map<Ratio, List<Structure>>,
  settings: Settings,
) -> Reference? {
  claim if result is some(known) {
    identical(known.structure(), reference) and known.is_ready(settings)
  }

  claim (result is not none) == any key, alike in wanted {
    key == lowest_terms(reference.atoms) and is_close_to_any(alike, reference, settings)
  }

  alike = try wanted.get(ratio(reference.atoms))
  if not alike.any(one => is_close_in_volume(one, reference, settings)) { return none }
  Reference.new(reference, settings)
}

fn screen_one(
  predicted: Structure,
  by_ratio: Map<Ratio, List<Reference>>,
  counts: Map<Ratio, Int>,
  references: ProofOnly<List<Structure>>,
  settings: Settings,
) -> Screening {
  proved require covers(by_ratio, predicted, references, settings)
  claim result.is_sound(predicted, references, settings) and is_ranked(result.findings)
  claim result.lists_every_verdict(predicted, references, settings)
  claim result.findings.size == count_verdicts(predicted, references, settings)
  claim result.verdict() == best_verdict(predicted, references, settings)

  prove every reference in references {
    if verdict_for(predicted, reference, settings) is not none {
      lowest_terms(reference.atoms) == lowest_terms(predicted.atoms)
    }
  } by {
    composition.equal_shares_have_equal_terms(predicted.atoms, reference.atoms)
  }

  key = ratio(predicted.atoms)
  count = counts.get(key) else 0
  prove identical(by_ratio.get(key), by_ratio.get(lowest_terms(predicted.atoms)))
  candidates = by_ratio.get(key) else return compare_with_each(predicted, [], count, settings)
  compare_with_each(predicted, candidates, count, settings)
}

// The candidates have the prediction's composition. Only those that are too far from it in volume
// are skipped, and each of the rest counts as compared, however soon it's ruled out.
fn compare_with_each(
  predicted: Structure,
  candidates: [Reference],
  same_composition: Int,
  settings: Settings,
) -> Screening {
  proved require every candidate in candidates { candidate.is_ready(settings) }
  claim every finding in result.findings {
    any candidate in candidates {
      finding.is_sound(predicted, candidate.structure(), settings)
        and reports(finding, predicted, candidate.structure(), settings)
    }
  }

  claim every candidate in candidates {
    verdict_for(predicted, candidate.structure(), settings) is none
      or any finding in result.findings {
        reports(finding, predicted, candidate.structure(), settings)
      }
  }

  claim result.findings.size == count_found(predicted, candidates, settings)
  claim is_ranked(result.findings)

  // Preparing a cell that has collapsed is slow.
  claim before search.prepare(_, _, _) {
    any candidate in candidates {
      volumes_are_close(predicted, candidate.structure(), settings)
    }
  }

  var screening = Screening { findings: [], same_composition, compared: 0, untried: Untried {} }
  var prediction: Prediction? = none  // It takes time to make, and often isn't needed.
  for at, reference in candidates {
    invariant if prediction is some(made) {
      identical(made.structure(), predicted) and made.is_ready(settings)
    }

    invariant screening.findings.size == count_found(predicted, candidates[..at], settings)

    // Each candidate so far that has a verdict is among those findings.
    invariant every candidate in candidates[..at] {
      verdict_for(predicted, candidate.structure(), settings) is none
        or any finding in screening.findings {
          reports(finding, predicted, candidate.structure(), settings)
        }
    }

    if not is_close_in_volume(predicted, reference.structure(), settings) { continue }

    var ours = prediction.take() else Prediction.new(predicted, settings)
    outcome = comparison.compare(edit ours, reference, settings)
    prediction = ours
    screening.compared += 1
    screening.untried = screening.untried.plus(outcome.untried)
    if outcome.likeness is some(likeness) { screening.findings.push(likeness) }
  }

  put_in_order(edit screening.findings)
  screening
}

// A strain changes the volume most when it stretches all three ways at once. Rescaling makes any
// two volumes equal.
fn is_close_in_volume(first: Structure, second: Structure, settings: Settings) -> Bool {
  claim result == volumes_are_close(first, second, settings)

  if settings.rescales { return true }
  growth = first.volume_per_atom() / second.volume_per_atom()
  max(growth, 1.0 / growth) <= (1.0 + settings.near.strain + transformations.rounding).powi(3)
}

// Findings that tie stay in the collection's order.
fn put_in_order(edit findings: List<Likeness>) {
  claim is_ranked(findings) and is_permutation(findings, old findings)

  findings.sort_by(likeness => rank(likeness))
}

// Distances that print alike count as equal, so that the strain decides and not a rounding error.
// After rescaling, so do strains that print alike, and changes of size that agree to nine places.
fn rank(likeness: Likeness) -> (Int, F64, F64, F64) {
  claim not result.1.is_nan() and not result.2.is_nan() and not result.3.is_nan()

  (closeness, distance) = (Int(likeness.closeness), likeness.distance.round_to(3))
  factor = likeness.transformation.scale else return (closeness, distance, likeness.strain, 1.0)
  change = max(factor, 1.0 / factor)
  (closeness, distance, (100.0 * likeness.strain).round_to(2), change.round_to(9))
}
