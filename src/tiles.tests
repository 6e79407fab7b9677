import random
import vectors { vec3 }
import ./integers { steps }
import ./samples {
  SmallBasis, atom_at, box, crystal_of, made, random_structure, repeated, shaken, triclinic,
}
import ./structures { Structure }

fn sizes(structure: Structure, limits: [F64]) -> List<Int> {
  tiles_of(crystal_of(structure), limits).map(tile => tile.atom_count)
}

test "a repeated cell is divided again, exact or shaken" (
  sample: SmallBasis,
  seed: u32,
  is_shaken: Bool,
) {
  var rng = random.new(seed)
  original = random_structure(edit rng)
  large = shaken(repeated(original, sample.basis()), if is_shaken { 0.049 } else { 0.0 }, edit rng)
  found = sizes(large, [if is_shaken { 0.1 } else { 0.001 }])
  expect original.atoms.size % found[0] == 0
  expect found.last() == large.atoms.size
}

test "each limit can give a smaller tile" {
  nearly_halved =
    made(triclinic, [atom_at(6, vec3(0.0, 0.0, 0.0)), atom_at(6, vec3(0.0, 0.0, 0.51))])
  tripled = repeated(nearly_halved, Basis { ..identity, b: steps(1, 3, 0) })
  expect sizes(tripled, [0.001, 0.01, 0.2]) == [1, 2, 6]
}

test "atoms that overlap don't give a sliver of a tile" {
  smear = made(box(2.0, 4.0, 4.0), List.filled_by(7, n => atom_at(1, vec3(F64(n) / 7.0, 0.0, 0.0))))
  expect sizes(smear, [0.001, 0.6]) == [7]
}
