import random
import vectors { vec3 }
import ./integers { identity, steps }
import ./samples { atom_at, box, crystal_of, made, random_structure, repeated, shaken, shifted }
import ./structures { Structure }

const as_they_are = Alignment { predicted_axes: identity, reference_axes: identity }

fn distance(predicted: Structure, reference: Structure, limit: F64) -> F64? {
  (first, second) = (crystal_of(predicted), crystal_of(reference))
  Overlay.new(first, second, as_they_are).best_pairing(limit)?.distance
}

// Atoms of one element, at these many Å along the longest axis.
fn row(places: [F64]) -> Structure {
  made(box(3.0, 4.0, 10.0), places.map(z => atom_at(6, vec3(0.0, 0.0, z / 10.0))))
}

test "the shift shares a gap between its two ends" {
  expect distance(row([0.0, 3.0]), row([1.0, 4.19]), 0.1) is some(found)
    and found.is_near(0.095, 1e-9)
  expect distance(row([0.0, 3.0]), row([1.0, 4.21]), 0.1) is none
}

test "two atoms can't share a partner" {
  expect distance(row([0.0, 0.05, 3.0]), row([0.0, 3.0, 3.05]), 0.1) is none
}

test "crowded atoms are still paired one to one" {
  expect distance(row([0.0, 0.0, 3.0]), row([0.0, 0.0, 3.0]), 0.1) == 0.0
  expect distance(row([0.0, 3.0, 3.04]), row([0.0, 3.03, 3.16]), 0.1) is some(found)
    and found.is_near(0.06, 1e-9)
}

test "atoms that each moved by the limit are paired" (seed: u32) {
  var rng = random.new(seed)
  original = random_structure(edit rng)
  expect distance(shifted(shaken(original, 0.0999, edit rng), edit rng), original, 0.1) is not none
}

test "a cell is paired with its double" {
  single = row([0.0, 3.0])
  twice = Basis { ..identity, c: steps(0, 0, 2) }
  (small, large) = (crystal_of(single), crystal_of(repeated(single, twice)))
  up = Overlay.new(small, large, Alignment { ..as_they_are, predicted_axes: twice })
  down = Overlay.new(large, small, Alignment { ..as_they_are, reference_axes: twice })
  expect up.best_pairing(0.001)?.links.size == 4
  expect down.best_pairing(0.001)?.links.size == 4
}
