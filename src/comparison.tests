import random
import vectors { vec3 }
import ./cells { Cell }
import ./samples {
  SmallBasis, atom_at, box, diagonal, disguised, face_centered, made, random_structure,
  random_vector, reordered, repeated, rock_salt, shaken, shifted, usual, with_cell,
}

fn likeness(predicted: Structure, reference: Structure) -> Likeness? {
  var prediction = Prediction.new(predicted, usual)
  compare(edit prediction, Reference.new(reference, usual), usual).likeness
}

fn verdict(predicted: Structure, reference: Structure) -> Closeness? {
  likeness(predicted, reference)?.closeness
}

const cube_of_four = Basis { a: steps(-1, 1, 1), b: steps(1, -1, 1), c: steps(1, 1, -1) }

test "rock salt's cubic cell is four of its smallest" {
  found = likeness(repeated(rock_salt(5.64), cube_of_four), rock_salt(5.64)) else panic("no match")
  expect found.closeness == :matched and found.distance < 1e-9 and found.strain < 1e-9
  expect found.transformation.predicted_axes == identity
  expect found.transformation.reference_axes.cell_count() == 4
}

test "other arrangements of the same atoms, at the same density, don't match" {
  zinc_blende = face_centered(5.64, [(11, 0.0), (17, 0.25)])
  caesium_chloride = made(box(3.553, 3.553, 3.553), [
    atom_at(11, vec3(0.0, 0.0, 0.0)),
    atom_at(17, vec3(0.5, 0.5, 0.5)),
  ])
  expect verdict(zinc_blende, rock_salt(5.64)) is none
  expect verdict(caesium_chloride, rock_salt(5.64)) is none

  hexagon = Cell {
    x: vec3(2.553, 0.0, 0.0),
    y: vec3(-1.2765, 2.211, 0.0),
    z: vec3(0.0, 0.0, 4.169),
  }

  hexagonal =
    made(hexagon, [atom_at(29, vec3(0.0, 0.0, 0.0)), atom_at(29, vec3(1.0 / 3.0, 2.0 / 3.0, 0.5))])
  expect verdict(hexagonal, face_centered(3.61, [(29, 0.0)])) is none
}

test "elements can't trade places, or stand in for each other" {
  half_heusler = face_centered(6.0, [(12, 0.0), (47, 0.5), (33, 0.25)])
  expect verdict(face_centered(6.0, [(12, 0.0), (47, 0.25), (33, 0.5)]), half_heusler) is none
  expect verdict(face_centered(5.64, [(19, 0.0), (17, 0.5)]), rock_salt(5.64)) is none
}

test "a strain that's exactly at a tolerance is within it" {
  expect [5.15, 5.16, 5.45, 5.46].map(edge => verdict(rock_salt(edge), rock_salt(5.0)))
    == [some(:matched), some(:near), some(:near), none]
}

test "a distance that's exactly at a tolerance is within it" {
  verdicts = [0.32, 0.321, 0.36, 0.361].map(z => verdict(dumbbell(z), dumbbell(0.3)))
  expect verdicts == [some(:matched), some(:near), some(:near), none]
}

fn dumbbell(z: F64) -> Structure {
  made(box(3.0, 4.0, 10.0), [atom_at(6, vec3(0.0, 0.0, 0.0)), atom_at(8, vec3(0.0, 0.0, z))])
}

test "a mirror image matches" (seed: u32) {
  var rng = random.new(seed)
  original = random_structure(edit rng)
  expect verdict(with_cell(original, box(1.0, -1.0, 1.0).times(original.cell)), original)
    == :matched
}

test "any two ways to write one crystal match exactly" (
  first: SmallBasis,
  second: SmallBasis,
  seed: u32,
  is_cubic: Bool,
) {
  var rng = random.new(seed)
  original = if is_cubic { rock_salt(5.64) } else { random_structure(edit rng) }
  found = likeness(
    disguised(original, first.basis(), edit rng),
    disguised(original, second.basis(), edit rng),
  )
  expect found is some(exact)
    and exact.closeness == :matched
    and exact.distance < 1e-6
    and exact.strain < 1e-6
}

test "a repeat that's shaken and strained within the tolerance matches" (
  first: SmallBasis,
  second: SmallBasis,
  seed: u32,
  is_cubic: Bool,
) {
  var rng = random.new(seed)
  original = if is_cubic { rock_salt(5.64) } else { random_structure(edit rng) }
  share = rng.float()
  rough = shaken(repeated(original, first.basis()), 0.099 * share, edit rng)
  strained =
    with_cell(rough, Cell.from_scale(random_vector(edit rng) * 0.058 + 0.971).times(rough.cell))
  reference = shaken(repeated(original, second.basis()), 0.099 * (1.0 - share), edit rng)
  expect verdict(disguised(strained, identity, edit rng), reference) == :matched
}

// The noise is around the tolerances, so that every verdict comes up.
test "order and origin change neither the verdict nor the distance" (seed: u32) {
  var rng = random.new(seed)
  reference = repeated(random_structure(edit rng), diagonal(1, 1 + rng.below(2), 1))
  predicted = shaken(repeated(reference, diagonal(2, 1, 1)), rng.float() * 0.5, edit rng)
  before = likeness(predicted, reference)
  after = likeness(
    reordered(shifted(predicted, edit rng), edit rng),
    reordered(shifted(reference, edit rng), edit rng),
  )

  expect after?.closeness == before?.closeness and after?.distance == before?.distance
}

test "other axes for the same cell don't change the verdict" (seed: u32, lean: samples.Small) {
  var rng = random.new(seed)
  reference = random_structure(edit rng)
  predicted = shaken(reference, rng.float() * 0.37, edit rng)
  axes = Basis { a: steps(0, 1, 0), b: steps(1, lean, 0), c: steps(lean, 0, 1) }
  expect verdict(disguised(predicted, axes, edit rng), reference) == verdict(predicted, reference)
}

test "the largest and flattest cells that can be read still pass the check" (seed: u32) {
  var rng = random.new(seed)
  small = random_structure(edit rng)
  original = with_cell(small, small.cell * (1.0 + rng.float() * 9.0))
  sheared = Basis {
    a: steps(1, 0, 0),
    b: steps(rng.below(80), 1, 0),
    c: steps(0, rng.below(80), 1),
  }

  flat = disguised(original, sheared, edit rng)
  far = made(flat.cell, flat.atoms.map(atom => Atom {
    ..atom,
    y: atom.y + rng.between(-990, 990) * whole_cell,
  }))

  expect verdict(far, original) == :matched and verdict(original, far) == :matched
  expect verdict(far, flat) == :matched
}
