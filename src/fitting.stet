// Finds the ways to build one cell's shape from another cell's axes.
import ./cells { Cell, Vector }
import ./integers { Basis, Steps }

// How many sets of axes are tried for two cells. Only a cell that's hundreds of times longer than
// it's wide, or a very loose strain, needs more.
const max_tries = 200_000

// `is_complete` is false if there were too many to try, and only the less strained are listed.
pub data Fits { bases: List<Basis>, is_complete: Bool }

// Lists the axes that enclose `count` small cells, and are within `strain` of the large cell.
pub fn fits(small: Cell, large: Cell, count: Int, strain: F64) -> Fits {
  require 0.0 <= strain <= 0.5

  var tried = strain
  loop {
    if all_fits(small, large, count, tried) is some(bases) {
      return Fits { bases, is_complete: tried == strain }
    }

    tried /= 2.0
  }
}

// Returns none if there are too many to try.
fn all_fits(small: Cell, large: Cell, count: Int, strain: F64) -> List<Basis>? {
  stretch = 1.0 + strain + 1e-9  // The little extra keeps rounding from narrowing the search.
  seconds = points_as_long_as(small, large.y, stretch)
  var found = List<Basis>(), tries = 0
  for a in points_as_long_as(small, large.x, stretch) {
    for b in seconds {
      tries += 1
      for c in thirds(small, large, count, stretch, a, b) {
        tries += 1
        basis = Basis { a, b, c }
        if basis.cell_count() == count
            and cells.strain(large, small.times(basis.floats())) <= strain {
          found.push(basis)
        }
      }

      if tries > max_tries { return none }
    }
  }

  found
}

fn is_as_long(first: Vector, second: Vector, stretch: F64) -> Bool {
  first.length() <= second.length() * stretch and second.length() <= first.length() * stretch
}

fn points_as_long_as(cell: Cell, axis: Vector, stretch: F64) -> List<Steps> {
  cells.points_near(cell, Vector.zero(), axis.length() * stretch)
    .filter(point => is_as_long(cell.apply(point.floats()), axis, stretch))
}

// The first two axes and the volume nearly fix the third. It only has room to lean a little, on
// either side of their plane.
fn thirds(small: Cell, large: Cell, count: Int, stretch: F64, a: Steps, b: Steps) -> List<Steps> {
  (first, second) = (small.apply(a.floats()), small.apply(b.floats()))
  if a.cross(b) == integers.no_steps { return [] }
  if not is_as_long(first + second, large.x + large.y, stretch) { return [] }
  if not is_as_long(first - second, large.x - large.y, stretch) { return [] }

  parts = cells.inverse(Cell { ..large, z: large.x.cross(large.y) }).apply(large.z)
  foot = first * parts.x + second * parts.y
  normal = first.cross(second)
  up = normal * (F64(count) * cells.volume(small) / normal.length_squared())
  lean = up.length() * (stretch * stretch - 1.0 / (stretch * stretch)) / 2.0
  cells.points_near(small, foot + up, lean) + cells.points_near(small, foot - up, lean)
}
