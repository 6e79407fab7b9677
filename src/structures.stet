// A crystal as somebody wrote it down: a cell, and atoms at fractional positions.
import decimal
import vectors { vec3 }
import ./cells { Cell, Vector }
import ./elements { Element }
import ./integers { Wide, wide }

// Coordinates are exact, to this many decimal places, so that shifting the origin rounds nothing.
const places = 15
pub const whole_cell = 1_000_000_000_000_000

// The limits below are far from any real crystal. Beyond them, rounding errors could decide a
// match.
pub type Coordinate = Int where -1000 * whole_cell <= it <= 1000 * whole_cell

pub const shortest_repeat = 0.5
const longest_axis = 10_000.0
const flattest = 1e-5  // A cell's volume, over that of a box with the same edges.

pub data Atom { element: Element, x: Coordinate, y: Coordinate, z: Coordinate }

Atom is Ordered

// Returns none if it's beyond the limit on a coordinate.
pub fn Atom.at(element: Element, position: Wide) -> Atom? {
  Atom {
    element,
    x: try Coordinate.of(position.x),
    y: try Coordinate.of(position.y),
    z: try Coordinate.of(position.z),
  }
}

pub fn Atom.exact(self) -> Wide { wide(@x, @y, @z) }

pub fn Atom.position(self) -> Vector { vec3(F64(@x), F64(@y), F64(@z)) / F64(whole_cell) }

pub fn Atom.wrapped(self) -> Wrapped { Wrapped.at(@element, @exact()) }

type Fraction = Int where 0 <= it < whole_cell

// An atom that has been moved into the cell, by whole cells.
pub data Wrapped { element: Element, x: Fraction, y: Fraction, z: Fraction }

Wrapped is Ordered

pub fn Wrapped.at(element: Element, position: Wide) -> Wrapped {
  inside = position.narrowed(n => n.floor_mod(whole_cell))
  Wrapped { element, x: inside.x, y: inside.y, z: inside.z }
}

pub fn Wrapped.exact(self) -> Wide { wide(@x, @y, @z) }

pub fn Wrapped.position(self) -> Vector { vec3(F64(@x), F64(@y), F64(@z)) / F64(whole_cell) }

pub type Atoms = List<Atom> where it.size > 0

pub type Structure { pub readonly name: Text, pub readonly cell: Cell, pub readonly atoms: Atoms }

// Why a structure can't be read, in words for the user.
pub data Invalid { reason: Text }

pub fn Structure.new(name: Str, cell: Cell, take atoms: List<Atom>) -> Structure {
  if atoms.is_empty() { fail Invalid { reason: "there are no atoms" } }
  check_cell(cell)
  Structure { name, cell, atoms }
}

pub fn Structure.volume_per_atom(self) -> F64 { cells.volume(@cell) / F64(@atoms.size) }

pub fn check_cell(cell: Cell) {
  lengths = [cell.x.length(), cell.y.length(), cell.z.length()]
  if not lengths.all(length => shortest_repeat <= length <= longest_axis) {
    fail Invalid { reason: "each axis has to be from {shortest_repeat} to {longest_axis} Å long" }
  }

  if cells.volume(cell) < flattest * lengths[0] * lengths[1] * lengths[2] {
    fail Invalid { reason: "the cell is flat" }
  }

  shortest = cell.apply(cells.shortest_basis(cell, integers.identity).a.floats())
  if shortest.length() < shortest_repeat {
    fail Invalid { reason: "the cell repeats in less than {shortest_repeat} Å" }
  }
}

pub fn parse_element(symbol: Str) -> Element {
  elements.from_symbol(symbol) else fail Invalid { reason: "\"{symbol}\" isn't an element" }
}

pub fn parse_coordinate(text: Str) -> Coordinate {
  if rounded(text, places) is some(count) and Coordinate.of(count) is some(coordinate) {
    return coordinate
  }

  fail Invalid { reason: "\"{text}\" isn't a coordinate from -1000 to 1000" }
}

// Reads a number as a count of its last kept place, or returns none if that takes over 37 digits.
// Halves round up, whatever the sign, so that rounding and shifting can be done in either order.
pub fn rounded(text: Str, kept_places: Int) -> i128? {
  written = try decimal.split(text)
  (digits, power) = written.significant()
  kept = digits.size + power + kept_places  // How many digits come before the rounding.
  if digits.is_empty() or kept < 0 { return 0 }
  if kept > 37 { return none }

  padded = digits.pad_end(kept, '0')
  var size: i128 = 0
  for digit in padded[..kept].bytes { size = size * 10 + i128(digit - '0') }
  rest = padded[kept..]
  if written.is_negative { -size - Int(rest > "5") } else { size + Int(rest >= "5") }
}
