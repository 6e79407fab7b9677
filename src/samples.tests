// Inputs that the tests of several modules share.
import random { Rng }
import vectors { vec2, vec3 }
import extra/space { Mat3 }
import ./cells { Cell, Vector }
import ./crystals { Crystal }
import ./integers { Basis, identity, nearest_int, steps }
import ./settings { Settings }
import ./standard
import ./structures { Atom, Structure, whole_cell }
import ./transformations { Tolerance }

pub type Small = Int where -2 <= it <= 2

pub data SmallBasis { entries: [Small; 9] }

// Any way to repeat a cell with small steps. Entries that give a flat cell stand for the identity.
pub fn SmallBasis.basis(self) -> Basis {
  n = @entries
  basis = Basis {
    a: steps(n[0], n[1], n[2]),
    b: steps(n[3], n[4], n[5]),
    c: steps(n[6], n[7], n[8]),
  }

  if basis.determinant() == 0 { identity } else { basis }
}

pub fn box(a: F64, b: F64, c: F64) -> Cell { Mat3.from_scale(vec3(a, b, c)) }

pub const triclinic: Cell = Mat3 {
  x: vec3(4.1, 0.0, 0.0),
  y: vec3(0.7, 5.3, 0.0),
  z: vec3(-1.1, 0.9, 6.7),
}

pub fn turned(cell: Cell, angle: F64) -> Cell {
  turn = Mat3.from_axis_cos_sin(vec3(1.0, 2.0, 3.0), vec2(angle.cos(), angle.sin()))
    else panic("the axis has a length")
  turn.times(cell)
}

pub fn atom_at(element: Int, position: Vector) -> Atom {
  exact = position * F64(whole_cell)
  Atom { element, x: nearest_int(exact.x), y: nearest_int(exact.y), z: nearest_int(exact.z) }
}

pub fn made(cell: Cell, atoms: List<Atom>) -> Structure {
  Structure.new("sample", cell, atoms) catch e { panic("{e.reason}") }
}

pub fn random_vector(edit rng: Rng) -> Vector { vec3(rng.float(), rng.float(), rng.float()) }

// Up to six atoms of two elements, which are at least 1.5 Å apart.
pub fn random_structure(edit rng: Rng) -> Structure {
  lengths = random_vector(edit rng) * 3.0 + 3.5
  tilts = random_vector(edit rng) * 2.0 - 1.0
  cell = Mat3 {
    x: vec3(lengths.x, 0.0, 0.0),
    y: vec3(tilts.x, lengths.y, 0.0),
    z: vec3(tilts.y, tilts.z, lengths.z),
  }

  var atoms = List<Atom>()
  for _ in 0..1 + rng.below(6) {
    position = random_vector(edit rng)
    if is_clear(cell, atoms, position, 1.5) {
      atoms.push(atom_at(if rng.chance(0.5) { 8 } else { 14 }, position))
    }
  }

  made(cell, atoms)
}

// Up to eight hydrogen atoms, which may be as close as in a molecule.
pub fn crowded_structure(edit rng: Rng) -> Structure {
  cell = random_structure(edit rng).cell * 0.5
  var atoms = List<Atom>()
  for _ in 0..1 + rng.below(8) {
    position = random_vector(edit rng)
    if is_clear(cell, atoms, position, 0.7) { atoms.push(atom_at(1, position)) }
  }

  made(cell, atoms)
}

fn is_clear(cell: Cell, atoms: [Atom], position: Vector, gap: F64) -> Bool {
  atoms.all(atom => cell.apply((atom.position() - position).map(n => n - n.round())).length() > gap)
}

// Moves the origin exactly, and writes some atoms in a neighboring cell.
pub fn shifted(structure: Structure, edit rng: Rng) -> Structure {
  (x, y, z) = (rng.below(whole_cell), rng.below(whole_cell), rng.below(whole_cell))
  atoms = structure.atoms.map(atom => {
    Atom { ..atom, x: atom.x + x - rng.below(3) * whole_cell, y: atom.y + y, z: atom.z - z }
  })

  made(structure.cell, atoms)
}

pub fn reordered(structure: Structure, edit rng: Rng) -> Structure {
  var atoms: List<Atom> = copy structure.atoms
  rng.shuffle(edit atoms)
  made(structure.cell, atoms)
}

pub fn crystal_of(structure: Structure) -> Crystal {
  Crystal.new(structure.cell, standard.form(structure.atoms))
}

// The same crystal, written with other axes.
pub fn repeated(structure: Structure, axes: Basis) -> Structure {
  var atoms = List<Atom>()
  for cell in axes.cells() {
    for atom in structure.atoms {
      position = axes.inverse().apply(atom.position() + cell.floats())
      atoms.push(atom_at(atom.element, position.map(n => n - n.floor())))
    }
  }

  made(structure.cell.times(axes.floats()), atoms)
}

// Moves each atom `distance` Å, in a direction of its own.
pub fn shaken(structure: Structure, distance: F64, edit rng: Rng) -> Structure {
  atoms = structure.atoms.map(atom => {
    move = (random_vector(edit rng) - 0.5).normalize_or_zero() * distance
    atom_at(atom.element, atom.position() + cells.inverse(structure.cell).apply(move))
  })

  made(structure.cell, atoms)
}

// Moves each atom `distance` Å, forward or back along one line, which is the worst for a search.
pub fn pulled_apart(structure: Structure, distance: F64, edit rng: Rng) -> Structure {
  direction = (random_vector(edit rng) - 0.5).normalize_or_zero()
  move = cells.inverse(structure.cell).apply(direction * distance)
  atoms = structure.atoms.map(atom => {
    sign = if rng.chance(0.5) { 1.0 } else { -1.0 }
    atom_at(atom.element, atom.position() + move * sign)
  })

  made(structure.cell, atoms)
}

pub const usual = Settings {
  close: Tolerance { distance: 0.1, strain: 0.03 },
  near: Tolerance { distance: 0.3, strain: 0.09 },
  max_repeat: 8,
}

pub fn diagonal(a: Int, b: Int, c: Int) -> Basis {
  Basis { a: steps(a, 0, 0), b: steps(0, b, 0), c: steps(0, 0, c) }
}

// Gives the atoms another cell, at the same fractional positions.
pub fn with_cell(structure: Structure, cell: Cell) -> Structure { made(cell, structure.atoms) }

// The same crystal, repeated, turned, shifted and reordered.
pub fn disguised(structure: Structure, axes: Basis, edit rng: Rng) -> Structure {
  large = repeated(structure, axes)
  reordered(shifted(with_cell(large, turned(large.cell, rng.float() * 6.0)), edit rng), edit rng)
}

// One atom of each element, at these fractions of the way along a face-centered cube's diagonal.
pub fn face_centered(edge: F64, atoms: [(Int, F64)]) -> Structure {
  cell = Mat3 { x: vec3(0.0, 0.5, 0.5), y: vec3(0.5, 0.0, 0.5), z: vec3(0.5, 0.5, 0.0) } * edge
  made(cell, atoms.map(((element, along)) => atom_at(element, vec3(along, along, along))))
}

pub fn rock_salt(edge: F64) -> Structure { face_centered(edge, [(11, 0.0), (17, 0.5)]) }

// The 192 operations of rock salt's space group, as a CIF writes them.
pub fn face_centered_operations() -> List<Text> {
  var all = List<Text>()
  for order in ["xyz", "yzx", "zxy", "yxz", "xzy", "zyx"] {
    for flips in 0..8 {
      for halves in [0, 3, 5, 6] {
        parts = [0, 1, 2].map(at => {
          sign = if ((flips >> at) & 1) == 1 { "-" } else { "" }
          shift = if ((halves >> at) & 1) == 1 { "+1/2" } else { "" }
          "{sign}{order[at..at + 1]}{shift}"
        })

        all.push(parts.join(","))
      }
    }
  }

  all
}
