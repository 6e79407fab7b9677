import random
import vectors { vec3 }
import ./integers { identity, steps }
import ./samples {
  atom_at, box, crystal_of, diagonal, made, pulled_apart, random_structure, repeated, shaken,
  shifted,
}
import ./structures { Structure }

const as_they_are = Alignment { predicted_axes: identity, reference_axes: identity }

fn Overlay.best(self, limit: F64) -> Pairing? {
  var sieve = Sieve.new(@predicted)
  @best_pairing(limit, edit sieve)
}

fn distance(predicted: Structure, reference: Structure, limit: F64) -> F64? {
  (first, second) = (crystal_of(predicted), crystal_of(reference))
  Overlay.new(first, second, as_they_are).best(limit)?.distance
}

// Atoms of one element, at these many Å along the longest axis.
fn row(places: [F64]) -> Structure {
  made(box(3.0, 4.0, 10.0), places.map(z => atom_at(6, vec3(0.0, 0.0, z / 10.0))))
}

test "the shift shares a gap between its two ends" {
  expect distance(row([0.0, 3.0]), row([1.0, 4.19]), 0.1) is some(found)
    and found.is_near(0.095, 1e-9)
  expect distance(row([0.0, 3.0]), row([1.0, 4.21]), 0.1) is none
}

test "two atoms can't share a partner" {
  expect distance(row([0.0, 0.05, 3.0]), row([0.0, 3.0, 3.05]), 0.1) is none
}

test "crowded atoms are still paired one to one" {
  expect distance(row([0.0, 0.0, 3.0]), row([0.0, 0.0, 3.0]), 0.1) == 0.0
  expect distance(row([0.0, 3.0, 3.04]), row([0.0, 3.03, 3.16]), 0.1) is some(found)
    and found.is_near(0.06, 1e-9)
}

test "atoms that each moved by the limit are paired" (seed: u32) {
  var rng = random.new(seed)
  original = random_structure(edit rng)
  expect distance(shifted(shaken(original, 0.0999, edit rng), edit rng), original, 0.1) is not none
}

test "a cell is paired with its double" {
  single = row([0.0, 3.0])
  twice = Basis { ..identity, c: steps(0, 0, 2) }
  (small, large) = (crystal_of(single), crystal_of(repeated(single, twice)))
  up = Overlay.new(small, large, Alignment { ..as_they_are, predicted_axes: twice })
  down = Overlay.new(large, small, Alignment { ..as_they_are, reference_axes: twice })
  expect up.best(0.001)?.links.size == 4
  expect down.best(0.001)?.links.size == 4
}

// The plain search, which pairs every atom for every target.
fn Overlay.best_of_all(self, limit: F64) -> Pairing? {
  var best: Pairing? = none
  for target in @reference.anchors {
    widest = limit_after(best, limit) else break
    if @pairing_at(target, widest) is some(found) and found.distance <= widest { best = found }
  }

  best
}

type Repeats = Int where 1 <= it <= 3

// The limits are around the noise, and each target is about as good as the next.
test "the search's shortcuts never change its pairing" (
  ours: [Repeats; 2],
  theirs: [Repeats; 2],
  seed: u32,
) {
  var rng = random.new(seed)
  original = random_structure(edit rng)
  axes = [ours, theirs].map(counts => diagonal(counts[0], counts[1], 1))
  crystals = axes.map(own => {
    (large, noise) = (repeated(original, own), 0.12 * rng.float())
    is_pulled = rng.chance(0.5)
    crystal_of(
      if is_pulled { pulled_apart(large, noise, edit rng) } else { shaken(large, noise, edit rng) }
    )
  })

  overlay = Overlay.new(crystals[0], crystals[1], Alignment {
    predicted_axes: crystals[0].axes.scaled_inverse().times(axes[1]),
    reference_axes: crystals[1].axes.scaled_inverse().times(axes[0]),
  })

  loosest = overlay.best_of_all(0.25) else panic("the atoms are within their noise")
  limit = each(0.25, loosest.distance + 1e-9, 0.25 * rng.float())
  atoms = List.filled_by(crystals[0].spots.size, atom => atom)
  var sieve = Sieve.new(crystals[0])
  rng.shuffle(edit sieve.atoms)
  expect overlay.best_pairing(limit, edit sieve) == overlay.best_of_all(limit)
  expect sieve.atoms.sorted() == atoms
}
