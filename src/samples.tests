// Inputs that the tests of several modules share.
import vectors { vec2, vec3 }
import extra/space { Mat3 }
import ./cells { Cell }
import ./integers { Basis, identity, steps }

pub type Small = Int where -2 <= it <= 2

pub data SmallBasis { entries: [Small; 9] }

// Any way to repeat a cell with small steps. Entries that give a flat cell stand for the identity.
pub fn SmallBasis.basis(self) -> Basis {
  n = @entries
  basis = Basis {
    a: steps(n[0], n[1], n[2]),
    b: steps(n[3], n[4], n[5]),
    c: steps(n[6], n[7], n[8]),
  }

  if basis.determinant() == 0 { identity } else { basis }
}

pub fn box(a: F64, b: F64, c: F64) -> Cell { Mat3.from_scale(vec3(a, b, c)) }

pub const triclinic: Cell = Mat3 {
  x: vec3(4.1, 0.0, 0.0),
  y: vec3(0.7, 5.3, 0.0),
  z: vec3(-1.1, 0.9, 6.7),
}

pub fn turned(cell: Cell, angle: F64) -> Cell {
  turn = Mat3.from_axis_cos_sin(vec3(1.0, 2.0, 3.0), vec2(angle.cos(), angle.sin()))
    else panic("the axis has a length")
  turn.times(cell)
}
