// What a screening promises, in terms that only claims use.
part of screening

// Each finding keeps its promise about this prediction and a reference of the collection.
pub spec fn Screening.is_sound(
  self,
  predicted: Structure,
  references: [Structure],
  settings: Settings,
) -> Bool {
  every finding in @findings {
    any reference in references { finding.is_sound(predicted, reference, settings) }
  }
}

// No finding comes after a worse one.
pub spec fn is_ranked(findings: [Likeness]) -> Bool {
  every later in 0..findings.size {
    every earlier in 0..later { not is_better(findings[later], findings[earlier]) }
  }
}

spec fn is_better(one: Likeness, other: Likeness) -> Bool {
  if one.closeness != other.closeness { return one.closeness == :matched }
  (ours, theirs) = (one.distance.round_to(3), other.distance.round_to(3))
  if ours != theirs { return ours < theirs }
  if ranked_strain(one) != ranked_strain(other) { return ranked_strain(one) < ranked_strain(other) }
  change_of_size(one) < change_of_size(other)
}

// After rescaling, it's the percentage that's printed.
spec fn ranked_strain(finding: Likeness) -> F64 {
  if finding.transformation.scale is none { return finding.strain }
  (100.0 * finding.strain).round_to(2)
}

spec fn change_of_size(finding: Likeness) -> F64 {
  factor = finding.transformation.scale else return 1.0
  max(factor, 1.0 / factor).round_to(9)
}

// The findings are the references that have a verdict, with that verdict.
pub spec fn Screening.lists_every_verdict(
  self,
  predicted: Structure,
  references: [Structure],
  settings: Settings,
) -> Bool {
  every reference in references {
    verdict_for(predicted, reference, settings) is none
      or any finding in @findings { reports(finding, predicted, reference, settings) }
  }
    and every finding in @findings {
      any reference in references { reports(finding, predicted, reference, settings) }
    }
}

spec fn reports(
  finding: Likeness,
  predicted: Structure,
  reference: Structure,
  settings: Settings,
) -> Bool {
  finding.reference == reference.name
    and verdict_for(predicted, reference, settings) == finding.closeness
}

// Names needn't be unique, so it takes a count to say that each reference has a finding of its own.
pub spec fn count_verdicts(
  predicted: Structure,
  references: [Structure],
  settings: Settings,
) -> Int {
  references.count(reference => verdict_for(predicted, reference, settings) is not none)
}

spec fn count_found(predicted: Structure, candidates: [Reference], settings: Settings) -> Int {
  candidates.count(known => verdict_for(predicted, known.structure(), settings) is not none)
}

spec fn count_filed(
  predicted: Structure,
  by_ratio: Map<Ratio, List<Reference>>,
  settings: Settings,
) -> Int {
  group = by_ratio.get(lowest_terms(predicted.atoms)) else return 0
  count_found(predicted, group, settings)
}

// The best that any reference in the whole collection gives.
pub spec fn best_verdict(
  predicted: Structure,
  references: [Structure],
  settings: Settings,
) -> Closeness? {
  if any one in references { verdict_for(predicted, one, settings) == Closeness.matched } {
    :matched
  } else if any one in references { verdict_for(predicted, one, settings) == Closeness.near } {
    :near
  } else {
    none
  }
}

// Narrowing by volume is part of this rule, so only tests show that it loses no match.
pub spec fn verdict_for(
  predicted: Structure,
  reference: Structure,
  settings: Settings,
) -> Closeness? {
  if volumes_are_close(predicted, reference, settings) {
    comparison.verdict_between(predicted, reference, settings)
  } else {
    none
  }
}

spec fn volumes_are_close(first: Structure, second: Structure, settings: Settings) -> Bool {
  opaque
  if settings.rescales { return true }
  growth = (first.cell.determinant().abs() / F64(first.atoms.size))
    / (second.cell.determinant().abs() / F64(second.atoms.size))
  max(growth, 1.0 / growth) <= (1.0 + settings.near.strain + 1e-6).powi(3)
}

spec fn is_close_to_any(predicted: [Structure], reference: Structure, settings: Settings) -> Bool {
  any one in predicted { volumes_are_close(one, reference, settings) }
}

// The groups hold only the collection's references, and among them all that have the prediction's
// ratio and are close to it in volume.
spec fn covers(
  by_ratio: Map<Ratio, List<Reference>>,
  predicted: Structure,
  references: [Structure],
  settings: Settings,
) -> Bool {
  every _, group in by_ratio {
    every known in group { is_one_of(known, references, settings) }
  }
    and count_filed(predicted, by_ratio, settings)
      == count_verdicts(predicted, references, settings)
    and every reference in references {
      if lowest_terms(reference.atoms) == lowest_terms(predicted.atoms)
          and volumes_are_close(predicted, reference, settings) {
        is_filed(reference, by_ratio)
      }
    }
}

spec fn is_one_of(known: Reference, references: [Structure], settings: Settings) -> Bool {
  known.is_ready(settings)
    and any reference in references { identical(known.structure(), reference) }
}

spec fn is_filed(reference: Structure, by_ratio: Map<Ratio, List<Reference>>) -> Bool {
  any key, group in by_ratio {
    key == lowest_terms(reference.atoms)
      and any known in group { identical(known.structure(), reference) }
  }
}

spec fn is_grouped(structure: Structure, groups: Map<Ratio, List<Structure>>) -> Bool {
  any key, group in groups {
    key == lowest_terms(structure.atoms) and any one in group { identical(one, structure) }
  }
}

// Any of the predictions and the references may be rewritten, each in a way of its own. The
// references that were set aside make no difference either.
pub proof fn order_and_origin_never_change_a_screening(
  predicted: [Structure],
  references: [Structure],
  new_predicted: [Structure],
  new_references: [Structure],
  settings: Settings,
  set_aside: [Disordered],
  new_set_aside: [Disordered],
) {
  require new_predicted.size == predicted.size, new_references.size == references.size
  require every at, before in predicted { comparison.is_rewriting(before, new_predicted[at]) }
  require every at, before in references { comparison.is_rewriting(before, new_references[at]) }

  claim if screen(predicted, references, settings, set_aside) returns was
      and screen(new_predicted, new_references, settings, new_set_aside) returns now {
    every at in 0..predicted.size { now[at].verdict() == was[at].verdict() }
  }

  prove every at in 0..predicted.size {
    best_verdict(new_predicted[at], new_references, settings)
      == best_verdict(predicted[at], references, settings)
  } by {
    prove every which in 0..references.size {
      verdict_for(new_predicted[at], new_references[which], settings)
        == verdict_for(predicted[at], references[which], settings)
    } by {
      rewriting_changes_no_verdict(
        predicted[at],
        new_predicted[at],
        new_references[which],
        settings,
      )
      rewriting_changes_no_verdict(
        references[which],
        new_references[which],
        predicted[at],
        settings,
      )
    }
  }
}

proof fn rewriting_changes_no_verdict(
  before: Structure,
  after: Structure,
  other: Structure,
  settings: Settings,
) {
  require comparison.is_rewriting(before, after)

  claim gives_same_verdicts(before, after, other, settings)

  prove every offset: Steps {
    every moved: List<Atom> {
      if comparison.is_rewritten(before, offset, moved, after) {
        gives_same_verdicts(before, after, other, settings)
      }
    }
  } by {
    comparison.order_and_origin_never_change_a_verdict(
      before, offset, moved, after, other, settings,
    )
  }
}

spec fn gives_same_verdicts(
  before: Structure,
  after: Structure,
  other: Structure,
  settings: Settings,
) -> Bool {
  verdict_for(after, other, settings) == verdict_for(before, other, settings)
    and verdict_for(other, after, settings) == verdict_for(other, before, settings)
}
