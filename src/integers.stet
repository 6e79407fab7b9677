// Whole-number vectors and matrices, which say exactly how one cell is built from another's axes.
import vectors { Vec3, vec3 }
import extra/space { Mat3 }

pub data Steps { x: Int, y: Int, z: Int }

Steps is Ordered

pub const no_steps = Steps { x: 0, y: 0, z: 0 }

pub fn steps(x: Int, y: Int, z: Int) -> Steps { Steps { x, y, z } }

pub fn Steps.plus(self, other: Steps) -> Steps { steps(@x + other.x, @y + other.y, @z + other.z) }

pub fn Steps.minus(self, other: Steps) -> Steps { steps(@x - other.x, @y - other.y, @z - other.z) }

pub fn Steps.scale(self, factor: Int) -> Steps { steps(@x * factor, @y * factor, @z * factor) }

pub fn Steps.map(self, f: fn(Int) -> Int) -> Steps { steps(f(@x), f(@y), f(@z)) }

pub fn Steps.dot(self, other: Steps) -> Int { @x * other.x + @y * other.y + @z * other.z }

pub fn Steps.cross(self, other: Steps) -> Steps {
  steps(@y * other.z - @z * other.y, @z * other.x - @x * other.z, @x * other.y - @y * other.x)
}

pub fn Steps.gcd(self) -> Int { @x.gcd(@y).gcd(@z) }

pub fn Steps.floats(self) -> Vec3<F64> { vec3(F64(@x), F64(@y), F64(@z)) }

// For exact coordinates, whose sums and multiples may not fit in an Int.
pub data Wide { x: i128, y: i128, z: i128 }

Wide is Ordered

pub fn wide(x: i128, y: i128, z: i128) -> Wide { Wide { x, y, z } }

pub fn Steps.wide(self) -> Wide { wide(@x, @y, @z) }

pub fn Wide.plus(self, other: Wide) -> Wide { wide(@x + other.x, @y + other.y, @z + other.z) }

pub fn Wide.minus(self, other: Wide) -> Wide { wide(@x - other.x, @y - other.y, @z - other.z) }

pub fn Wide.scale(self, factor: i128) -> Wide { wide(@x * factor, @y * factor, @z * factor) }

pub fn Wide.map(self, f: fn(i128) -> i128) -> Wide { wide(f(@x), f(@y), f(@z)) }

// `f` has to bring each part within an Int.
pub fn Wide.narrowed(self, f: fn(i128) -> i128) -> Steps {
  steps(Int(f(@x)), Int(f(@y)), Int(f(@z)))
}

// Rounds a number that the limits on a cell keep far inside an Int.
pub fn nearest_int(number: F64) -> Int {
  number.round().to_int() else panic("a count of cells is out of range")
}

// Three new axes, each counted in steps along the old ones. As in a Mat3, they are the columns.
pub data Basis { a: Steps, b: Steps, c: Steps }

Basis is Ordered

pub const identity = Basis { a: steps(1, 0, 0), b: steps(0, 1, 0), c: steps(0, 0, 1) }

// Converts steps along the new axes to steps along the old ones.
pub fn Basis.apply(self, along: Steps) -> Steps {
  @a.scale(along.x).plus(@b.scale(along.y)).plus(@c.scale(along.z))
}

pub fn Basis.apply_wide(self, along: Wide) -> Wide {
  @a.wide().scale(along.x).plus(@b.wide().scale(along.y)).plus(@c.wide().scale(along.z))
}

pub fn Basis.map(self, f: fn(Steps) -> Steps) -> Basis { Basis { a: f(@a), b: f(@b), c: f(@c) } }

pub fn Basis.times(self, inner: Basis) -> Basis { inner.map(axis => @apply(axis)) }

pub fn Basis.determinant(self) -> Int { @a.dot(@b.cross(@c)) }

// How many old cells fit in the new one.
pub fn Basis.cell_count(self) -> Int { @determinant().abs() }

pub fn Basis.transpose(self) -> Basis {
  Basis { a: steps(@a.x, @b.x, @c.x), b: steps(@a.y, @b.y, @c.y), c: steps(@a.z, @b.z, @c.z) }
}

// The inverse times `cell_count()`, which makes it whole.
pub fn Basis.scaled_inverse(self) -> Basis {
  sign = @determinant().sign()
  rows = Basis { a: @b.cross(@c), b: @c.cross(@a), c: @a.cross(@b) }
  rows.transpose().map(axis => axis.scale(sign))
}

pub fn Basis.floats(self) -> Mat3<F64> { Mat3 { x: @a.floats(), y: @b.floats(), z: @c.floats() } }

pub fn Basis.inverse(self) -> Mat3<F64> { @scaled_inverse().floats() / F64(@cell_count()) }

// Lists the old cells that fill the new one, each once. The first is `no_steps`.
pub fn Basis.cells(self) -> List<Steps> {
  require @determinant() != 0

  // These are the diagonal of the basis's triangular form.
  rows = @transpose()
  width = rows.a.gcd()
  area = rows.a.cross(rows.b).gcd()
  List.filled_by(@cell_count(), n => steps(n % width, n % area / width, n / area))
}

// Returns a basis for those of this one's points whose dot product with `weights` is a multiple of
// `modulus`.
pub fn Basis.restricted(self, weights: Steps, modulus: Int) -> Basis {
  require modulus > 0

  var axes = [@a, @b, @c]
  var remainders = axes.map(axis => axis.dot(weights).floor_mod(modulus))

  // Euclid's algorithm leaves the first axis as the only one with a remainder.
  for other in 1..3 {
    while remainders[other] != 0 {
      quotient = remainders[0] / remainders[other]
      axes[0] = axes[0].minus(axes[other].scale(quotient))
      remainders[0] -= quotient * remainders[other]
      axes.swap(0, other)
      remainders.swap(0, other)
    }
  }

  Basis { a: axes[0].scale(modulus / modulus.gcd(remainders[0])), b: axes[1], c: axes[2] }
}
