import random { Rng }
import vectors { vec3 }
import ./cells { Vector }
import ./samples { atom_at, box, random_structure, random_vector }

const origin = Atom { element: 1, x: 0, y: 0, z: 0 }

// Where the atoms are along the first axis of a 10 Å cube, in Å, given the same of the copies.
fn merged_along(copies: [(Int, F64)]) -> List<F64>? {
  atoms = copies.map(((element, along)) => atom_at(element, vec3(along / 10.0, 0.0, 0.0)))
  merged = try merge(box(10.0, 10.0, 10.0), atoms)
  merged.atoms.map(atom => (atom.position().x * 10.0).round_to(9))
}

test "close copies of an element are one atom, at their mean" {
  expect merged_along([(8, 3.0), (8, 3.1)]) == [3.05]
  expect merged_along([(8, 3.0), (8, 13.0), (8, 3.09), (8, 6.0)]) == [3.03, 6.0]
  expect merged_along([(8, 0.02), (8, 9.94)]) == [9.98]
  expect merged_along([(8, 3.0), (each(8, 9), 3.500001)]) == [3.0, 3.500001]
}

test "any other copies within 0.5 Å are disorder" {
  expect merged_along([(8, 3.0), (8, each(3.100001, 3.5, 12.5))]) is none
  expect merged_along([(8, 0.0), (9, each(0.0, 0.05, 9.5))]) is none
  expect merged_along([(8, 3.0), (8, 3.08), (8, 3.16)]) is none
}

test "an atom isn't too close to itself, in the smallest cell" {
  expect merge(box(0.5, 0.5, 0.5), [origin]) is not none
}

test "copies merge across thousands of cells, if the cell is sheared enough" {
  cell = Cell { x: vec3(0.7, 0.0, 0.0), y: vec3(7000.0, 0.7, 0.0), z: vec3(0.0, 0.0, 3.0) }
  structures.check_cell(cell)
  merged = merge(cell, [origin, atom_at(1, vec3(0.0, 0.1, 0.0))]) else panic("they're one atom")
  expect merged.atoms == [Wrapped { element: 1, x: 0, y: whole_cell / 20, z: 0 }]
  expect merged.places.map(place => place.cell) == [steps(-500, 0, 0), steps(500, 0, 0)]
}

// Up to twelve copies, in clumps that are often near one limit or the other.
fn clumped_copies(cell: Cell, edit rng: Rng) -> List<Atom> {
  var copies = List<Atom>()
  for _ in 0..1 + rng.below(3) {
    center = random_vector(edit rng).map(n => (n * 4.0).round() / 4.0)
    width = [0.0, 0.05, 0.08, 1.5][rng.below(4)]
    for _ in 0..1 + rng.below(4) {
      move = cells.inverse(cell).apply((random_vector(edit rng) - 0.5) * width)
      whole = (random_vector(edit rng) * 4.0 - 2.0).map(n => n.round())
      copies.push(atom_at(if rng.chance(0.95) { 8 } else { 1 }, center + move + whole))
    }
  }

  rng.shuffle(edit copies)
  copies
}

// The shortest way between two copies that are close, in a cell that's roomy and nearly square.
fn way_between(from: Atom, to: Atom) -> Vector {
  (to.position() - from.position()).map(n => n - n.round())
}

test "merging agrees with measuring every pair" (seed: u32) {
  var rng = random.new(seed)
  cell = random_structure(edit rng).cell
  copies = clumped_copies(cell, edit rng)
  is_disordered = copies.any(one => copies.any(other => {
    distance = cell.apply(way_between(one, other)).length()
    distance <= 0.5 and (one.element != other.element or distance > 0.1)
  }))

  found = merge(cell, copies)
  expect (found is none) == is_disordered
  merged = found else return
  expect Set.of(merged.places.map(place => place.atom)).size == merged.atoms.size
  for at, one in copies {
    place = merged.places[at]
    var total = vec3(0.0, 0.0, 0.0), count = 0.0
    for other_at, other in copies {
      is_near = cell.apply(way_between(one, other)).length() <= 0.1
      expect (merged.places[other_at].atom == place.atom) == is_near
      if is_near {
        (total, count) = (total + way_between(one, other), count + 1.0)
      }
    }

    atom = merged.atoms[place.atom]
    error = atom.position() + place.cell.floats() - (one.position() + total / count)
    expect atom.element == one.element and error.length() < 1e-12
  }
}

test "reordering or shifting the copies does no more than that to the atoms" (seed: u32) {
  var rng = random.new(seed)
  cell = random_structure(edit rng).cell
  copies = clumped_copies(cell, edit rng)
  shift = atom_at(1, random_vector(edit rng))
  var moved =
    copies.map(one => Atom { ..one, x: one.x + shift.x, y: one.y + shift.y, z: one.z + shift.z })
  rng.shuffle(edit moved)

  moved_back = merge(cell, moved).map(
    merged => merged.atoms
      .map(atom => Wrapped.at(atom.element, atom.exact().minus(shift.exact())))
      .sorted()
  )

  expect moved_back == merge(cell, copies).map(merged => merged.atoms.sorted())
}
