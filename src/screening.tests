import random { Rng }
import vectors { vec3 }
import ./assignment { Budget }
import ./balls
import ./cells { Cell, Vector }
import ./integers { Basis, identity, steps }
import ./samples {
  SmallBasis, atom_at, box, crowded_structure, diagonal, disguised, face_centered, made,
  pulled_apart, random_structure, random_vector, reordered, repeated, rock_salt, shaken, shifted,
  turned, usual, with_cell,
}
import ./transformations { Tolerance }

// Names each structure by its position.
fn numbered(structures: [Structure]) -> List<Structure> {
  List.filled_by(structures.size, at => {
    Structure.new("{at}", structures[at].cell, structures[at].atoms) catch _ {
      panic("it was valid")
    }
  })
}

test "candidates are narrowed, and the closest finding comes first" {
  references = [
    rock_salt(6.0),
    rock_salt(5.7),
    face_centered(5.64, [(19, 0.0), (17, 0.5)]),
    face_centered(5.64, [(11, 0.0), (17, 0.25)]),
    repeated(rock_salt(5.65), diagonal(2, 1, 1)),
    rock_salt(7.0),
  ]

  results = screen(
    [rock_salt(5.64), face_centered(3.6, [(29, 0.0)]), rock_salt(6.3)],
    numbered(references),
    usual,
  )
  expect results.map(one => one.verdict()) == [some(:matched), none, some(:near)]
  expect results[0].findings.map(finding => finding.reference) == ["4", "1", "0"]
  expect results.map(one => (one.same_composition, one.compared)) == [(5, 4), (0, 0), (5, 1)]
}

// Swapping b and c would line the first two up in a smaller cell, at a strain of 2%.
test "an exact copy has no strain, and comes before a crystal that's only close" {
  original = made(box(4.0, 5.0, 5.1), [atom_at(8, vec3(0.0, 0.0, 0.0))])
  references = [with_cell(original, box(4.04, 5.0, 5.1)), repeated(original, diagonal(1, 1, 2))]
  results = screen([repeated(original, diagonal(1, 2, 1))], numbered(references), usual)
  expect results[0].findings.map(one => (one.reference, one.strain.round_to(9)))
    == [("1", 0.0), ("0", 0.01)]
}

test "narrowing keeps a reference that's stretched to the limit all three ways" {
  expect screen([rock_salt(5.45)], [rock_salt(5.0)], usual)[0].verdict() == :near
  expect screen([rock_salt(5.0)], [rock_salt(5.45)], usual)[0].verdict() == :near
}

// The shift shares that 0.58 Å between the atom and the rest, which leaves each 0.29 Å away.
test "a large repeat that has swollen, with one atom out of place, nearly matches" {
  large = repeated(rock_salt(5.64), diagonal(3, 3, 3))
  var atoms: List<Atom> = copy large.atoms
  atoms[0] = atom_at(11, cells.inverse(large.cell).apply(vec3(0.58, 0.0, 0.0)))
  expect screen([made(large.cell * 1.05, atoms)], [rock_salt(5.64)], usual)[0].verdict() == :near
}

// The options --tolerance DISTANCE --near 1.
fn loosened(distance: F64) -> Settings {
  tolerance = Tolerance { ..usual.close, distance }
  Settings { ..usual, close: tolerance, near: tolerance }
}

test "hydrogen with its axes reordered matches itself at a loose tolerance" {
  places = [
    vec3(0.3, 0.5, 0.5),
    vec3(0.4, 0.7, 0.9),
    vec3(0.1, 0.7, 0.9),
    vec3(0.0, 0.1, 0.3),
    vec3(0.9, 0.6, 0.5),
  ]

  known = made(box(3.0, 4.0, 5.0), places.map(at => atom_at(1, at)))
  predicted = made(box(4.0, 5.0, 3.0), places.map(at => atom_at(1, vec3(at.y, at.z, at.x))))
  expect screen([predicted], [known], loosened(0.5))[0].verdict() == :matched
}

test "an exact copy of a crowded crystal is shown as exact, at any tolerance" (seed: u32) {
  var rng = random.new(seed)
  for _ in 0..10 {
    original = crowded_structure(edit rng)
    axes = Basis { a: steps(0, 1, 0), b: steps(0, 0, 1 + rng.below(2)), c: steps(1, 0, 0) }
    predicted = disguised(original, axes, edit rng)
    known = disguised(original, diagonal(1 + rng.below(2), 1, 1), edit rng)
    found = screen([predicted], [known], loosened(0.001 + rng.float() * 0.999))[0].findings
    expect found.map(one => (one.closeness, one.distance.round_to(2))) == [(:matched, 0.0)]
  }
}

test "two slightly shaken repeats of graphite match at a loose tolerance" {
  hexagon = Cell { x: vec3(2.46, 0.0, 0.0), y: vec3(-1.23, 2.1304, 0.0), z: vec3(0.0, 0.0, 6.7) }
  graphite = made(hexagon, [
    atom_at(6, vec3(0.0, 0.0, 0.25)),
    atom_at(6, vec3(0.0, 0.0, 0.75)),
    atom_at(6, vec3(1.0 / 3.0, 2.0 / 3.0, 0.25)),
    atom_at(6, vec3(2.0 / 3.0, 1.0 / 3.0, 0.75)),
  ])

  var rng = random.new(9)
  predicted = shaken(repeated(graphite, diagonal(3, 3, 1)), 0.01, edit rng)
  known = shaken(repeated(graphite, diagonal(2, 2, 1)), 0.01, edit rng)
  expect screen([predicted], [known], loosened(each(0.1, 0.4)))[0].verdict() == :matched
}

test "shaken repeats of a crowded crystal match at every looser tolerance" (seed: u32) {
  var rng = random.new(seed)
  original = crowded_structure(edit rng)
  noise = rng.float() * 0.05
  predicted = shaken(repeated(original, diagonal(3, 1, 1)), noise, edit rng)
  known = shaken(repeated(original, diagonal(1, 2, 1)), noise, edit rng)
  for distance in [0.1, 0.2, 0.3, 0.5, 0.7, 1.0] {
    expect screen([predicted], [known], loosened(distance))[0].verdict() == :matched
  }
}

// Tries every way to pair the atoms of two crystals in one box, with its axes as they are. `gaps`
// has those of the pairs so far. It's right for a distance under a quarter of the shortest axis.
fn closest_by_trying_all(cell: Cell, ours: [Atom], theirs: [Atom], gaps: [Vector]) -> F64 {
  atom = ours.first() else return balls.smallest_around(gaps).radius
  var closest = F64.infinity()
  for at, partner in theirs {
    if partner.element != atom.element { continue }
    first = cells.inverse(cell).apply(gaps.first() else Vector.zero())
    move = (partner.position() - atom.position() - first).map(n => n - n.round()) + first
    others = theirs[..at] + theirs[at + 1..]
    closest =
      min(closest, closest_by_trying_all(cell, ours[1..], others, gaps + [cell.apply(move)]))
  }

  closest
}

// Up to six atoms in a clump, which may be as close together as they like.
fn clump(size: Int, metals: Int, edit rng: Rng) -> Structure {
  atoms = List.filled_by(
    size,
    at => atom_at(if at < metals { 57 } else { 1 }, random_vector(edit rng) * 0.3),
  )
  made(box(3.0, 4.0, 5.0), atoms)
}

// Other axes may give a closer pairing still, and no finding can be closer than it's shown.
test "no pairing is closer than the one that's found, however close like atoms are" (seed: u32) {
  var rng = random.new(seed)
  (size, metals, limit) = (2 + rng.below(5), rng.below(3), 0.1 + rng.float() * 0.6)
  known = clump(size, metals, edit rng)
  predicted = if rng.chance(0.5) {
    clump(size, metals, edit rng)
  } else {
    shaken(known, limit, edit rng)
  }

  closest = closest_by_trying_all(known.cell, predicted.atoms, known.atoms, [])
  found = screen([disguised(predicted, identity, edit rng)], [known], loosened(limit))[0]
  expect found.is_complete()
  if closest <= limit {
    expect found.findings.first() is some(finding) and finding.distance <= closest + 0.000501
  }
}

test "a crowded repeat whose atoms are pulled apart to the limit is found, on either side" (
  is_large_predicted: Bool,
  seed: u32,
) {
  var rng = random.new(seed)
  limit = 0.1 + rng.float() * 0.4
  small = crowded_structure(edit rng)
  large =
    pulled_apart(repeated(small, diagonal(1 + rng.below(3), 1 + rng.below(2), 1)), limit, edit rng)
  (predicted, known) = if is_large_predicted { (large, small) } else { (small, large) }
  found = screen([predicted], [known], loosened(limit))[0]
  expect found.is_complete() and found.verdict() == :matched
}

test "a search that's cut short says so, and order and origin still change nothing" (seed: u32) {
  check_every_budget(seed)
}

test "a match that only the search for a near match reaches is still a match" {
  check_every_budget(771)
}

// The budgets run from none at all to more than enough.
fn check_every_budget(seed: u32) {
  var rng = random.new(seed)
  size = 2 + rng.below(7)
  (known, predicted) = (clump(size, 0, edit rng), clump(size, 0, edit rng))
  tolerance = Tolerance { ..usual.close, distance: 0.2 + rng.float() * 0.3 }
  ample = Settings { ..usual, close: tolerance, near: Tolerance { ..tolerance, distance: 0.8 } }
  whole = screen([predicted], [known], ample)[0]
  expect whole.is_complete()
  for power in 0..11 {
    settings = Settings { ..ample, budget: Budget { steps: rng.below(3.pow(power + 1)) } }
    found = screen([predicted], [known], settings)[0]
    if not found.untried.pairings {
      expect found.verdict() == whole.verdict()
      for at, one in found.findings {
        expect one.distance.is_near(whole.findings[at].distance, 0.000501)
      }
    }

    rewritten = [predicted, known].map(one => reordered(shifted(one, edit rng), edit rng))
    again = screen([rewritten[0]], [rewritten[1]], settings)[0]
    expect figures(again) == figures(found) and again.untried == found.untried

    // A pairing within the tolerance is a match, whichever search had the budget to reach it.
    expect found.findings.all(
      one => (one.closeness == :matched) == (one.distance <= tolerance.distance)
    )
  }
}

fn figures(screening: Screening) -> List<(Closeness, F64)> {
  screening.findings.map(one => (one.closeness, one.distance))
}

test "a search that's cut short keeps the best pairing that it found" {
  var rng = random.new(1)
  (known, predicted) = (clump(8, 0, edit rng), clump(8, 0, edit rng))
  settings = Settings { ..loosened(0.8), budget: Budget { steps: 10_000 } }
  found = screen([predicted], [known], settings)[0]
  expect found.verdict() == :matched and found.untried == Untried { pairings: true }
}

type Stretch = squeezed | kept | stretched

test "a repeat that's shaken and strained to the limit is found, whatever the options" (
  axes: SmallBasis,
  stretches: [Stretch; 3],
  closeness: Closeness,
  seed: u32,
) {
  expect is_found(axes, stretches, closeness, seed)
}

test "two equal stretches at a loose limit are within it" {
  axes = SmallBasis { entries: [2, 1, -1, 1, 1, 0, 2, 1, 0] }
  expect is_found(axes, [:squeezed, :stretched, :stretched], :near, 6)
}

fn is_found(axes: SmallBasis, stretches: [Stretch; 3], closeness: Closeness, seed: u32) -> Bool {
  var rng = random.new(seed)
  settings = random_settings(edit rng)
  limit = closeness.tolerance(settings)
  original = random_structure(edit rng)
  cell = stretched(turned(original.cell, rng.float() * 6.0), stretches, limit.strain)
  predicted = disguised(with_cell(original, cell), axes.basis(), edit rng)
  is_at_least(closeness, predicted, shaken(original, limit.distance, edit rng), settings)
}

// There are more repeats than `max_repeat`, so the large cell has to be divided to be matched.
test "a large repeat whose own atoms are pulled apart to the limit is found, on either side" (
  stretches: [Stretch; 3],
  closeness: Closeness,
  is_large_predicted: Bool,
  seed: u32,
) {
  var rng = random.new(seed)
  settings = random_settings(edit rng)
  limit = closeness.tolerance(settings)
  small = random_structure(edit rng)
  axes = diagonal(3, 3, 1 + rng.below(2))
  large = pulled_apart(repeated(small, axes), limit.distance, edit rng)
  (ours, reference) = if is_large_predicted { (large, small) } else { (small, large) }
  predicted = with_cell(ours, stretched(ours.cell, stretches, limit.strain))
  expect is_at_least(closeness, predicted, reference, settings)
}

// The strains go up to the loosest. The distances stay short of where README.md allows a repeat to
// be missed.
fn random_settings(edit rng: Rng) -> Settings {
  close = Tolerance { distance: 0.001 + rng.float() * 0.05, strain: 0.0001 + rng.float() * 0.0999 }
  factor = 1.0 + rng.float() * 3.0
  near = Tolerance { distance: close.distance * factor, strain: close.strain * factor }
  Settings { close, near, max_repeat: 8 }
}

fn stretched(cell: Cell, stretches: [Stretch; 3], strain: F64) -> Cell {
  scales = stretches.map(stretch => (1.0 + strain).powi(Int(stretch) - 1))
  box(scales[0], scales[1], scales[2]).times(cell)
}

// Another pairing may be closer than the one that was planted.
fn is_at_least(
  closeness: Closeness,
  predicted: Structure,
  reference: Structure,
  settings: Settings,
) -> Bool {
  verdict = screen([predicted], [reference], settings)[0].verdict()
  verdict == closeness or verdict == :matched
}

test "narrowing finds all that comparing with every reference does" (seed: u32) {
  var rng = random.new(seed)
  predicted = random_structure(edit rng)
  var references = List<Structure>()
  for _ in 0..6 {
    base = if rng.chance(0.7) { predicted } else { random_structure(edit rng) }
    rough = shaken(repeated(base, diagonal(1, 1 + rng.below(2), 1)), rng.float() * 0.3, edit rng)
    references.push(with_cell(rough, rough.cell * (0.89 + rng.float() * 0.22)))
  }

  var prediction = Prediction.new(predicted, usual)
  var expected = List<Text>()
  for at, reference in references {
    outcome = comparison.compare(edit prediction, Reference.new(reference, usual), usual)
    if outcome.likeness is not none { expected.push("{at}") }
  }

  expect screen([predicted], numbered(references), usual)[0].findings
      .map(one => one.reference)
      .sorted()
    == expected
}

// The noise and the scale are around the tolerances, so that every verdict comes up.
test "order and origin change no finding, no figure and no place in the list" (seed: u32) {
  var rng = random.new(seed)
  predicted = random_structure(edit rng)
  var references = List<Structure>(), rewritten = List<Structure>()
  for _ in 0..4 {
    rough =
      shaken(repeated(predicted, diagonal(1, 1 + rng.below(2), 1)), rng.float() * 0.4, edit rng)
    reference = with_cell(rough, rough.cell * (1.0 + rng.float() * 0.05))
    references.push(reference)
    rewritten.push(reordered(shifted(reference, edit rng), edit rng))
  }

  expect listed(reordered(shifted(predicted, edit rng), edit rng), rewritten)
    == listed(predicted, references)
}

fn listed(predicted: Structure, references: [Structure]) -> List<(Text, Closeness, F64, F64)> {
  screen([predicted], numbered(references), usual)[0].findings
    .map(one => (one.reference, one.closeness, one.distance, one.strain))
}

const rescaling = Settings { ..usual, rescales: true }

// From about a third to 30, which keeps the sample cells within the limits on a cell.
fn random_factor(edit rng: Rng) -> F64 { 10.0.pow(rng.float() * 2.0 - 0.5) }

fn resized(structure: Structure, factor: F64) -> Structure {
  with_cell(structure, structure.cell * factor)
}

test "rescaling compares every reference of the composition, each with its own factor" {
  references = [rock_salt(5.0), face_centered(9.0, [(11, 0.0), (17, 0.25)]), rock_salt(40.0)]
  found = screen([rock_salt(4.0)], numbered(references), rescaling)[0]
  expect (found.same_composition, found.compared) == (3, 3)
  expect found.findings.map(
    one => (one.reference, one.transformation.scale.map(factor => factor.round_to(9)))
  ) == [("0", some(1.25)), ("2", some(10.0))]
}

// The noise and the strain are around the tolerances, so that every verdict comes up.
test "rescaling finds what scaling the prediction by hand for each reference does" (seed: u32) {
  var rng = random.new(seed)
  original = random_structure(edit rng)
  rough = shaken(repeated(original, diagonal(1 + rng.below(3), 1, 1)), 0.05, edit rng)
  predicted = resized(rough, random_factor(edit rng))
  references = numbered(List.filled_by(4, _ => {
    known =
      shaken(repeated(original, diagonal(1, 1 + rng.below(2), 1)), rng.float() * 0.2, edit rng)
    stretch = Cell.from_scale(random_vector(edit rng) * 0.1 + 1.0)
    with_cell(known, stretch.times(known.cell) * (0.8 + rng.float()))
  }))

  found = screen([predicted], references, rescaling)[0].findings
  for known in references {
    factor = (known.volume_per_atom() / predicted.volume_per_atom()).cbrt()
    by_hand = screen([resized(predicted, factor)], [known], usual)[0].findings
    ours = found.filter(one => one.reference == known.name)
    expect ours.map(one => (one.closeness, one.distance))
      == by_hand.map(one => (one.closeness, one.distance))
    for at, one in ours {
      expect one.strain.is_near(by_hand[at].strain, 1e-7) and one.transformation.scale == factor
    }
  }
}

// The large cell has to be divided, and at its own size its atoms are much further out of place, or
// much less. The first reference has another factor.
test "a large repeat that's pulled apart to the limit is found at any size" (
  closeness: Closeness,
  seed: u32,
) {
  var rng = random.new(seed)
  settings = Settings { ..random_settings(edit rng), rescales: true }
  small = random_structure(edit rng)
  large = pulled_apart(
    repeated(small, diagonal(3, 3, 1)),
    closeness.tolerance(settings).distance,
    edit rng,
  )
  predicted = resized(large, random_factor(edit rng))
  found = screen([predicted], numbered([resized(small, 20.0), small]), settings)[0].findings
  expect found.any(one => one.reference == "1" and Int(one.closeness) <= Int(closeness))
}

// The vacuum is as much thicker or thinner than the reference's as the limits let it be.
test "a layer in a vacuum is found at any size, with its faces moved and its cell strained" (
  axes: SmallBasis,
  stretch: Stretch,
  is_thickened: Bool,
  closeness: Closeness,
  seed: u32,
) {
  var rng = random.new(seed)
  settings = Settings { ..random_settings(edit rng), rescales: true }
  limit = closeness.tolerance(settings)
  height = 5.0 + 10.0 * rng.float()
  depth = rng.float() * 3.0
  layer = [depth, depth + (if is_thickened { 2.0 } else { -2.0 }) * limit.distance].map(
    thickness => {
      made(box(3.0, 4.0, height), [
        atom_at(8, vec3(0.0, 0.0, 0.0)),
        atom_at(14, vec3(0.4, 0.3, thickness / height)),
      ])
    }
  )

  // The height takes up what the first axis gains or loses, so that the volume stays the same.
  opposite = Stretch.all[2 - Int(stretch)]
  cell = stretched(layer[1].cell, [stretch, :kept, opposite], limit.strain)
  predicted =
    disguised(with_cell(layer[1], cell * (1.0 + rng.float() * 9.0)), axes.basis(), edit rng)
  expect is_at_least(closeness, predicted, layer[0], settings)
}

test "a prediction may be scaled past the limits on a cell" {
  cells = [
    box(0.5, 0.5, 0.5),
    box(0.5, 0.5, 10_000.0),
    box(0.5, 10_000.0, 10_000.0),
    box(10_000.0, 10_000.0, 10_000.0),
  ]

  crystals = numbered(cells.map(cell => made(cell, [atom_at(29, Vector.zero())])))
  expect screen(crystals, crystals, rescaling)
      .map(found => { found.findings.map(one => one.reference).sorted().join(" ") })
    == ["0 3", "1", "2", "0 3"]
}

fn order_for(predicted: Structure, references: [Structure], settings: Settings) -> Text {
  screen([predicted], numbered(references), settings)[0].findings.map(one => one.reference).join("")
}

// The strains are 0.02%, two that print as 0.01%, and none.
test "after rescaling, strains that print alike are a tie, and the others outrank the size" {
  predicted = made(box(4.0, 5.0, 6.0), [atom_at(8, Vector.zero())])
  references = [(1.0, 1.0003), (1.2, 1.0001), (1.1, 1.0002), (1.5, 1.0)].map(((size, stretch)) => {
    with_cell(predicted, box(4.0, 5.0, 6.0 * stretch) * size)
  })

  expect order_for(predicted, references, rescaling) == "3210"
}

test "without rescaling, strains that print alike still decide" {
  expect order_for(rock_salt(5.0), [rock_salt(5.0002), rock_salt(5.0001)], usual) == "10"
}

test "the least change of size goes by the factor or its inverse, beyond the places that print" {
  references = [0.8, 1.24, 1.00002, 1.00001].map(factor => rock_salt(5.0 * factor))
  expect order_for(rock_salt(5.0), references, rescaling) == "3210"
}

test "equal changes of size keep the collection's order, however the cells are written" (
  axes: [SmallBasis; 4],
  seed: u32,
) {
  var rng = random.new(seed)
  predicted = random_structure(edit rng)
  factor = 1.0 + rng.float()
  references = axes.map(one => {
    size = if rng.chance(0.5) { factor } else { 1.0 / factor }
    disguised(resized(predicted, size), one.basis(), edit rng)
  })

  expect order_for(predicted, references, rescaling) == "0123"
}
