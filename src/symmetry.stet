// Symmetry operations, such as "-y, x-y, 1/2+z". All of their arithmetic is exact.
import ./integers { Basis, Steps, no_steps, steps }
import ./structures { Atom, Coordinate, Invalid, whole_cell }

// It takes a position to `turn.apply(position) + shift`. The shift is in a Coordinate's units.
pub type Operation { turn: Basis, shift: Steps }

Operation is Ordered

pub const identity = Operation { turn: integers.identity, shift: no_steps }

// A larger multiple would take a site inside the cell past the limit on a coordinate.
const largest_factor = 1000

// How far a shift may be from the one that a group calls for.
const shift_tolerance = whole_cell / 1000

const signs = ascii_set("+-")

pub fn parse(text: Str) -> Operation {
  parts = text.lower_ascii().split(',').map(part => parse_sum(part))
  [some((a, x)), some((b, y)), some((c, z))] = parts
    else fail Invalid { reason: "\"{text}\" isn't a symmetry operation" }

  Operation { turn: Basis { a, b, c }.transpose(), shift: steps(x, y, z) }
}

// Reads a sum such as "x-y+1/2", as its multiples of x, y and z, and its constant.
fn parse_sum(text: Str) -> (Steps, Coordinate)? {
  var factors = no_steps, constant: Coordinate = 0, rest = text.trim()
  if rest.is_empty() { return none }

  while not rest.is_empty() {
    sign = if rest.starts_with("-") { -1 } else { 1 }
    if signs.has(rest[0]) { rest = rest[1..] }
    end = rest.find_in(signs) else rest.size
    term = rest[..end].trim()
    rest = rest[end..]

    if axis_named(try term.bytes.last()) is some(axis) {
      factors = factors.plus(axis.scale(sign * try parse_factor(term[..term.size - 1])))
    } else {
      constant = try Coordinate.of(constant + sign * try parse_constant(term))
    }
  }

  if [factors.x, factors.y, factors.z].any(n => n.abs() > largest_factor) { return none }
  (factors, constant)
}

table axis_named(letter: u8) -> Steps? {
  'x'  => steps(1, 0, 0)
  'y'  => steps(0, 1, 0)
  'z'  => steps(0, 0, 1)
  else => none
}

// Reads what comes before the x in "x", "2x" or "2*x".
fn parse_factor(text: Str) -> Int? {
  if text.is_empty() { return 1 }
  text.trim().trim_suffix("*").trim().bytes.parse_digits_max(10, largest_factor)
}

fn parse_constant(text: Str) -> Coordinate? {
  (above, some(below)) = text.cut('/') else {
    return structures.parse_coordinate(text) catch _ { none }
  }

  (numerator, denominator) = (try above.trim().parse_digits(10), try below.trim().parse_digits(10))
  Coordinate.of(try numerator.mul_div(whole_cell, denominator, :half_even))
}

// Returns none if the copy is beyond the limit on a coordinate.
pub fn Operation.copy_of(self, site: Atom) -> Atom? {
  Atom.at(site.element, @turn.apply_wide(site.exact()).plus(@shift.wide()))
}

pub fn Operation.is_identity(self) -> Bool {
  @turn == integers.identity and are_alike(@shift, no_steps)
}

// Whether two shifts are the same, to within whole cells and the tolerance.
fn are_alike(first: Steps, second: Steps) -> Bool {
  gap = first.minus(second)
  [gap.x, gap.y, gap.z].all(n => (n + shift_tolerance).floor_mod(whole_cell) <= 2 * shift_tolerance)
}

fn Operation.within_cell(self) -> Operation {
  Operation { turn: @turn, shift: @shift.map(n => n.floor_mod(whole_cell)) }
}

// Both have to be within the cell.
fn Operation.after(self, first: Operation) -> Operation {
  Operation {
    turn: @turn.times(first.turn),
    shift: @turn.apply(first.shift).plus(@shift),
  }.within_cell()
}

// Whether they form a group, to within whole cells and the tolerance.
pub fn is_group(operations: [Operation]) -> Bool {
  // A set that's closed is a group if each of its operations can be undone.
  members = Set.of(operations.map(one => one.within_cell()))
  operations.any(one => one.is_identity())
    and operations.all(one => one.turn.cell_count() == 1)
    and (is_exactly_closed(members) or is_nearly_closed(members))
}

// A shortcut for the large cubic groups, whose shifts are exact. It builds the group up from a few
// of its members, which takes some 1,000 products where trying each pair would take 36,864.
fn is_exactly_closed(members: Set<Operation>) -> Bool {
  var generators = List<Operation>(), built: List<Operation> = [identity], is_built = Set.of(built)
  for member in members {
    if is_built.has(member) { continue }

    generators.push(member)
    var at = 0
    earlier = built.size
    while at < built.size {
      // What was built earlier has already met the other generators.
      for generator in if at < earlier { generators.last_items(1) } else { generators[..] } {
        product = generator.after(built[at])
        if is_built.has(product) { continue }
        if not members.has(product) { return false }
        is_built.add(product)
        built.push(product)
      }

      at += 1
    }
  }

  built.size == members.size
}

// Errors in shifts add up, so here every pair has to be tried.
fn is_nearly_closed(members: Set<Operation>) -> Bool {
  by_turn = members.keys().group_by(member => member.turn)
  for first in members {
    for second in members {
      product = second.after(first)
      candidates = by_turn.get(product.turn) else return false
      if not candidates.any(one => are_alike(one.shift, product.shift)) { return false }
    }
  }

  true
}
