import ./samples { Small, SmallBasis }

test "a basis times its scaled inverse is a multiple of the identity" (sample: SmallBasis) {
  basis = sample.basis()
  expect basis.times(basis.scaled_inverse()) == identity.map(axis => axis.scale(basis.cell_count()))
}

test "no two of a basis's cells are a whole new cell apart" (sample: SmallBasis) {
  basis = sample.basis()
  count = basis.cell_count()
  places =
    basis.cells().map(cell => basis.scaled_inverse().apply(cell).map(n => n.floor_mod(count)))
  expect Set.of(places).size == count
  expect basis.cells()[0] == no_steps
}

test "a restricted basis has just the points that pass" (weights: [Small; 3], size: u8) {
  modulus = Int(size) + 1
  along = steps(weights[0], weights[1], weights[2])
  basis = identity.restricted(along, modulus)
  expect [basis.a, basis.b, basis.c].all(axis => axis.dot(along) % modulus == 0)
  expect basis.cell_count() == modulus / modulus.gcd(along.gcd())
}
