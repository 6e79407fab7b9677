import random
import ./integers { steps }
import ./samples { SmallBasis, box, random_structure, random_vector, triclinic, turned }

test "a cube fits itself in 48 ways, and a cell with no symmetry in two" {
  expect fits(box(4.0, 4.0, 4.0), turned(box(4.0, 4.0, 4.0), 1.0), 1, 0.01).bases.size == 48
  expect fits(triclinic, triclinic, 1, 0.01).bases.size == 2
  expect fits(box(4.0, 4.0, 4.0), box(4.0, 4.0, 4.2), 1, 0.04)
    == Fits { bases: [], is_complete: true }
}

test "axes are found again after any strain up to the limit" (sample: SmallBasis, seed: u32) {
  var rng = random.new(seed)
  small = random_structure(edit rng).cell
  basis = cells.shortest_basis(small, sample.basis())
  exact = small.times(basis.floats())
  large = turned(
    Cell.from_scale(random_vector(edit rng) * 0.2 + 0.9).times(turned(exact, rng.float())),
    2.0,
  )
  found = fits(small, large, basis.cell_count(), cells.strain(exact, large) + 1e-8)
  expect found.is_complete and found.bases.has(basis)
}

test "nothing is missed that trying every small basis finds" {
  (small, large) = (box(3.0, 3.1, 3.2), box(3.1, 4.3, 4.5))
  var expected = Set<Basis>()
  points = List.filled_by(27, n => steps(n % 3 - 1, n / 3 % 3 - 1, n / 9 - 1))
  for a in points {
    for b in points {
      for c in points {
        basis = Basis { a, b, c }
        if basis.cell_count() == 2 and cells.strain(large, small.times(basis.floats())) <= 0.05 {
          _ = expected.add(basis)
        }
      }
    }
  }

  expect expected.size > 8 and Set.of(fits(small, large, 2, 0.05).bases) == expected
}

test "a needle has too many fits to try, but its best are found" {
  needle = box(2.0, 2.0, 2000.0)
  found = fits(needle, needle, 1, 0.09)
  expect not found.is_complete and found.bases.has(integers.identity)
}
