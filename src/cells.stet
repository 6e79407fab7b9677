// The geometry of a cell: its shortest axes, and how far it's stretched from another.
import math { tau }
import vectors { Vec3, vec3 }
import extra/space { Mat3 }
import ./integers { Basis, Steps, nearest_int, steps }

pub type Vector = Vec3<F64>

// The columns are the three axes in Å, so `apply` takes a fractional position to a point in space.
pub type Cell = Mat3<F64>

pub fn volume(cell: Cell) -> F64 { cell.determinant().abs() }

// A factor on every length of a cell.
pub type Scale = F64 where it > 0.0

// With no scale, the cell stays as it is.
pub fn scaled(cell: Cell, scale: Scale?) -> Cell { cell * (scale else return cell) }

pub fn inverse(cell: Cell) -> Mat3<F64> { cell.inverse() else panic("a cell is flat") }

// How far each fractional coordinate can change in a move of 1 Å.
pub fn fractions_per_length(cell: Cell) -> Vector {
  rows = inverse(cell).transpose()
  vec3(rows.x.length(), rows.y.length(), rows.z.length())
}

// Returns the shortest axes that span the same points as `basis` does, with the shortest first.
pub fn shortest_basis(cell: Cell, basis: Basis) -> Basis {
  var axes = [basis.a, basis.b, basis.c]
  loop {
    axes.sort_by(axis => cell.apply(axis.floats()).length_squared())
    (which, shorter) = shorter_axis(cell, axes) else break
    axes[which] = shorter
  }

  Basis { a: axes[0], b: axes[1], c: axes[2] }
}

// Finds an axis that gets shorter when others are added to it. They're in order of length.
fn shorter_axis(cell: Cell, axes: [Steps; 3]) -> (Int, Steps)? {
  (a, b) = (axes[0], axes[1])
  for (which, other) in [(1, a), (2, a), (2, b), (2, a.plus(b)), (2, a.minus(b))] {
    along = cell.apply(other.floats())
    overlap = cell.apply(axes[which].floats()).dot(along) / along.length_squared()

    // At one half it's a tie, and rounding errors could go on breaking it for ever.
    if overlap.abs() > 0.5001 {
      return (which, axes[which].minus(other.scale(nearest_int(overlap))))
    }
  }

  none
}

// The most that any length grows, in any direction, in going from either cell to the other. It's
// 0.03 for 3%. Turning or mirroring a cell makes no difference.
pub fn strain(from: Cell, to: Cell) -> F64 {
  stretch = to.times(inverse(from))
  (least, most) = extreme_eigenvalues(stretch.transpose().times(stretch))
  if least <= 0.0 { return F64.infinity() }  // It's so small that rounding errors swamp it.
  max(most, 1.0 / least).sqrt() - 1.0
}

// Solves a symmetric matrix's cubic by the trigonometric formula.
fn extreme_eigenvalues(matrix: Mat3<F64>) -> (F64, F64) {
  mean = (matrix.x.x + matrix.y.y + matrix.z.z) / 3.0
  rest = matrix - Mat3.from_scale(vec3(mean, mean, mean))
  squares = rest.x.length_squared() + rest.y.length_squared() + rest.z.length_squared()
  spread = (squares / 6.0).sqrt()
  if spread == 0.0 { return (mean, mean) }

  // Only rounding takes the cosine past 1.
  angle = ((rest / spread).determinant() / 2.0).clamp(-1.0, 1.0).acos() / 3.0
  (mean + 2.0 * spread * (angle + tau / 3.0).cos(), mean + 2.0 * spread * angle.cos())
}

// The corners of cells that are within `radius` Å of `center`.
pub fn points_near(cell: Cell, center: Vector, radius: F64) -> List<Steps> {
  middle = inverse(cell).apply(center)
  margin = fractions_per_length(cell) * radius
  (low, high) = ((middle - margin).map(n => n.ceil()), (middle + margin).map(n => n.floor()))
  var points = List<Steps>()
  for x in nearest_int(low.x)..=nearest_int(high.x) {
    for y in nearest_int(low.y)..=nearest_int(high.y) {
      for z in nearest_int(low.z)..=nearest_int(high.z) {
        point = steps(x, y, z)
        if (cell.apply(point.floats()) - center).length() <= radius { points.push(point) }
      }
    }
  }

  points
}
