// Reads VASP's POSCAR and CONTCAR files, which hold one structure each.
import vectors { vec3 }
import ./cartesian { Located }
import ./cells { Cell, Vector }
import ./elements { Element }
import ./structures { Atom, Invalid, Structure, parse_coordinate, parse_element }

type Reader { lines: List<Str>, done: Int = 0 }

type Positions = fractional(List<Atom>) | unscaled(List<Located>, Vector)

pub fn parse(text: Str, name: Str) -> Structure {
  var reader = Reader { lines: text.lines() }
  (cell, positions) = reader.cell_and_positions() catch e {
    fail Invalid { reason: "line {reader.done}: {e.reason}" }
  }

  match take positions {
    :fractional(atoms) => Structure.new(name, cell, atoms)
    :unscaled(listed, scale) => cartesian.structure(name, cell, scale, listed)
  }
}

fn Reader.cell_and_positions(edit self) -> (Cell, Positions) {
  _ = @words("a comment")
  scale_line = ScaleLine.of(leading_numbers(@words("a scale")))
  unscaled = Cell { x: @vector("an axis"), y: @vector("an axis"), z: @vector("an axis") }
  scale = scale_line.factors(unscaled)
  cell = Cell.from_scale(scale).times(unscaled)
  structures.check_cell(cell)

  groups = @groups()
  positions: Positions = if @is_cartesian() {
    :unscaled(@positions(groups, located), scale)
  } else {
    :fractional(@positions(groups, atom))
  }

  @check_rest()
  (cell, positions)
}

// Reads a line for each atom that was counted.
fn Reader.positions<T: Owned>(
  edit self,
  groups: [(Element, Int)],
  read_one: fn(Element, [Text]) -> T fails Invalid,
) -> List<T> {
  var all = List<T>()
  for (element, count) in groups {
    for _ in 0..count { all.push(read_one(element, @words("a position"))) }
  }

  all
}

fn expected(what: Str) -> Invalid { Invalid { reason: "expected {what}" } }

// The words of the next line, up to any comment.
fn Reader.words(edit self, what: Str) -> List<Text> {
  @done += 1
  line = @lines.get(@done - 1) else fail expected(what)
  line.cut('!').0.cut('#').0.words().map(word => "{word}")
}

fn Reader.vector(edit self, what: Str) -> Vector {
  leading_vector(@words(what)) else fail expected(what)
}

fn leading_vector(words: [Text]) -> Vector? {
  [x, y, z, ..] = leading_numbers(words) else return none
  vec3(x, y, z)
}

// The first word that isn't a number starts a remark.
fn leading_numbers(words: [Text]) -> List<F64> {
  var numbers = List<F64>()
  for word in words { numbers.push(word.to_float() else break) }
  numbers
}

type ScaleLine = each_way(Vector) | to_volume(F64)

fn ScaleLine.of(numbers: [F64]) -> ScaleLine {
  match numbers {
    [factor] if factor > 0.0 => :each_way(vec3(factor, factor, factor))
    [negated] if negated < 0.0 => :to_volume(-negated)
    [x, y, z] if x > 0.0 and y > 0.0 and z > 0.0 => :each_way(vec3(x, y, z))
    else => fail expected("a scale")
  }
}

fn ScaleLine.factors(self, unscaled: Cell) -> Vector {
  match self {
    :each_way(factors) => factors
    :to_volume(volume) => vec3(1.0, 1.0, 1.0) * (volume / cells.volume(unscaled)).cbrt()
  }
}

// The line of elements and the line of their counts.
fn Reader.groups(edit self) -> List<(Element, Int)> {
  // VASP 6 writes its potential's name, as in Na_pv/6a2f546d.
  kinds = @words("the elements").map(word => parse_element(word.cut('/').0.cut('_').0))
  counts = @words("a count for each element")
  if counts.size != kinds.size { fail expected("a count for each element") }
  var groups = List<(Element, Int)>()
  for at, element in kinds {
    count = counts[at].parse_digits(10) else fail expected("a count for each element")
    groups.push((element, count))
  }

  groups
}

// As in VASP, only the first letter of each of these lines counts.
fn Reader.is_cartesian(edit self) -> Bool {
  var mode = @words("Direct or Cartesian").join("").lower_ascii()
  if mode.starts_with("s") { mode = @words("Direct or Cartesian").join("").lower_ascii() }
  if mode.starts_with("d") { return false }
  if mode.starts_with("c") or mode.starts_with("k") { return true }
  fail expected("Direct or Cartesian")
}

fn atom(element: Element, words: [Text]) -> Atom {
  [x, y, z, ..] = words else fail expected("a position")
  Atom { element, x: parse_coordinate(x), y: parse_coordinate(y), z: parse_coordinate(z) }
}

fn located(element: Element, words: [Text]) -> Located {
  [x, y, z, ..] = words else fail expected("a position")
  Located { element, point: cartesian.parse_point(x, y, z) else fail expected("a position") }
}

const block_headings: List<Text> = ["", "cartesian", "direct"]

// Velocities may follow, after a blank line or a heading. An uncounted atom or a second structure
// mustn't be passed over. An XDATCAR starts each of its structures with "Direct configuration", and
// other trajectories write theirs just like velocities, of which a CONTCAR has only one block.
fn Reader.check_rest(edit self) {
  var is_past_atoms = false, is_after_heading = false, has_block = false
  while @done < @lines.size {
    words = @words("velocities")
    line = words.join(" ").lower_ascii()
    if block_headings.has(line) or line == "lattice velocities and vectors" {
      is_past_atoms = true
    } else if not is_past_atoms or words[0].to_float() is none {
      fail Invalid { reason: "there is more after the last atom that was counted" }
    } else if is_after_heading and leading_vector(words) is not none {
      if has_block {
        fail Invalid {
          reason: "there is more than one block of velocities or positions after the atoms",
        }
      }

      has_block = true
    }

    is_after_heading = block_headings.has(line)
  }
}
