import vectors { vec3 }
import ./integers { identity, steps }
import ./samples { SmallBasis, atom_at, box, made, triclinic, turned, with_cell }

const tolerance = Tolerance { distance: 0.1, strain: 0.03 }

// Caesium chloride, and the same doubled along x, with its origin moved and one atom 0.08 Å off.
fn single(edge: F64) -> Structure {
  made(box(4.0, 4.0, edge), [atom_at(55, vec3(0.0, 0.0, 0.0)), atom_at(17, vec3(0.5, 0.5, 0.5))])
}

fn doubled() -> Structure {
  made(box(8.0, 4.0, 4.0), [
    atom_at(17, vec3(0.0, 0.0, 0.0)),
    atom_at(17, vec3(0.51, 0.0, 0.0)),
    atom_at(55, vec3(0.25, 0.5, 0.5)),
    atom_at(55, vec3(0.75, 0.5, 0.5)),
  ])
}

fn pair_of(predicted: Int, reference: Int, cell: Steps) -> Pair {
  Pair {
    predicted: Placed { atom: predicted, cell: integers.no_steps },
    reference: Placed { atom: reference, cell },
  }
}

fn by_hand() -> Transformation {
  Transformation {
    predicted_axes: identity,
    reference_axes: Basis { ..identity, a: steps(2, 0, 0) },
    shift: vec3(0.25, 0.5, 0.5),
    pairs: [
      pair_of(0, 1, steps(0, 0, 0)),
      pair_of(1, 1, steps(1, 0, 0)),
      pair_of(2, 0, steps(1, 1, 1)),
      pair_of(3, 0, steps(2, 1, 1)),
    ],
  }
}

test "a transformation that was worked out by hand passes" {
  expect by_hand().passes_check(doubled(), single(4.0), tolerance)
  expect by_hand().has_gaps_within(doubled(), single(4.0), 0.08 + 1e-9)
  expect not by_hand().has_gaps_within(doubled(), single(4.0), 0.08 - 1e-9)
  expect by_hand().strain(doubled(), single(4.08)).is_near(0.02, 1e-9)
}

test "too great a distance or strain is refused" {
  expect not by_hand()
    .passes_check(doubled(), single(4.0), Tolerance { ..tolerance, distance: 0.079 })
  expect not by_hand().passes_check(doubled(), single(4.13), tolerance)
  expect not Transformation { ..by_hand(), shift: vec3(F64.nan(), 0.5, 0.5) }.passes_check(
    doubled(),
    single(4.0),
    tolerance,
  )
}

test "a distance or a strain that's reported too low or too high is refused" {
  expect by_hand().has_figures(doubled(), single(4.08), 0.08, 0.02)
  error = each(-2e-6, 2e-6, F64.nan())
  expect not by_hand().has_figures(doubled(), single(4.08), 0.08 + error, 0.02)
  expect not by_hand().has_figures(doubled(), single(4.08), 0.08, 0.02 + error)
}

test "a scale is applied before the strain is measured, and leaves the distance alone" {
  large = with_cell(doubled(), doubled().cell * 1.25)
  how = Transformation { ..by_hand(), scale: 0.8 }
  expect not by_hand().passes_check(large, single(4.0), tolerance)
  expect how.passes_check(large, single(4.0), tolerance)
  expect how.has_figures(large, single(4.0), 0.08, 0.0) and how.strain(large, single(4.0)) < 1e-9
}

test "a scale that doesn't make the volumes equal is refused, even within the strain" {
  how = Transformation { ..by_hand(), scale: each(0.99999, 1.00001, F64.infinity()) }
  expect not how.passes_check(doubled(), single(4.0), tolerance)
}

type Percent = Int where -30 <= it <= 30

// The stretches are along turned directions, and two or all three of them are often equal.
test "the check's strain is the most that a cell was stretched or squeezed" (
  percents: [Percent; 3],
  sample: SmallBasis,
  angle: u8,
) {
  factors = percents.map(percent => 1.0 + F64(percent) / 100.0)
  stretch = box(factors[0], factors[1], factors[2]).times(turned(Cell.identity(), F64(angle)))
  before = with_cell(single(4.0), triclinic)
  after = with_cell(before, turned(stretch.times(triclinic), 1.0))
  how = Transformation {
    ..by_hand(),
    predicted_axes: sample.basis(),
    reference_axes: sample.basis(),
  }

  strain =
    (factors.map(factor => max(factor, 1.0 / factor)).max() else panic("there are three")) - 1.0
  expect how.has_strain_under(before, after, strain + 1e-9)
  expect not how.has_strain_under(before, after, strain - 1e-9)
}

type Mistake = dropped | used_twice | used_twice_a_cell_apart | wrong_element | no_such_atom | empty

test "a wrong pairing is refused, however loose the tolerance" {
  var wrong = by_hand()
  match each(Mistake.all) {
    :dropped => wrong.pairs.truncate(3)
    :used_twice => wrong.pairs[1].predicted.atom = 0
    :used_twice_a_cell_apart => wrong.pairs[1].reference.cell = steps(2, 5, 0)
    :wrong_element => (wrong.pairs[0].predicted.atom, wrong.pairs[2].predicted.atom) = (2, 0)
    :no_such_atom => wrong.pairs[1].reference.atom = 2
    :empty => {
      flat = Basis { ..identity, a: integers.no_steps }
      wrong = Transformation { ..wrong, predicted_axes: flat, reference_axes: flat, pairs: [] }
    }
  }

  expect not wrong.passes_check(doubled(), single(4.0), Tolerance { distance: 1000.0, strain: 1.0 })
}
