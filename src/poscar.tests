import decimal
import random
import ./standard

const direct = """
  Caesium chloride
  2.0
    2.0 0.0 0.0
    0.5 2.0 0.0
    0.0 0.0 4.0
  Cs Cl
  1 1
  Direct
  0.0 0.0 0.0
  0.5 0.25 0.5 Cl
  """

fn sample() -> Structure { parse(direct, "POSCAR") }

test "a plain file is read" {
  half = structures.whole_cell / 2
  expect sample().name == "POSCAR" and sample().cell.y == vec3(1.0, 4.0, 0.0)
  expect sample().atoms[1] == Atom { element: 17, x: half, y: half / 2, z: half }
}

test "other ways to write it give the same structure" {
  other = parse(
    each(
      direct.replace("\n2.0\n", "\n-128 ! the volume\n"),
      direct.replace("\n2.0\n", "\n2 2 2\n"),
      direct.replace("Cs Cl", "Cs_sv/6a2f546d Cl/"),
      direct.replace("Direct", "Selective dynamics\ndirect").replace("0.5 Cl", "0.5 T T F"),
      direct.replace("Direct", "Cartesian").replace("0.5 0.25 0.5", "1.125 0.5 2.0"),
      direct.replace("\n", "\r\n"),
      direct + "\n\n0.1E-01 0.0 0.0\n0.0 0.0 0.0\n",
      direct + "\nCartesian\n0.1E-01 0.0 0.0\n0.0 0.0 0.0\n",
      direct + "\nLattice velocities and vectors\n1\n" + "0.0 0.0 0.0\n".repeat(6),
    ),
    "POSCAR",
  )

  expect other.atoms == sample().atoms and (other.cell.z - sample().cell.z).length() < 1e-12
}

table Word | text: Str {
  whole    | "300"
  fraction | "1.5"
  negative | "-2"
  plain    | "at"
  unit     | "5GPa"
  comment  | "!"
}

// These are the lines that hold numbers and may go on after them: the scale, the axes and the
// atoms.
test "a remark after a line's numbers never changes the structure" (
  remark: List<Word>,
  is_cartesian: Bool,
) {
  scale = each("2.0", "-128", "2 3 4")
  plain = direct
    .replace("\n2.0\n", "\n{scale}\n")
    .replace("Direct", if is_cartesian { "Cartesian" } else { "Direct" })
  var lines = plain.lines().map(line => "{line}")
  lines[each(1, 2, 3, 4, 8)].add(" run {remark.map(word => word.text).join(" ")}")
  expect parse(lines.join("\n"), "POSCAR") == parse(plain, "POSCAR")
}

test "a scale's line has to begin with one number or three, whatever follows" (remark: List<Word>) {
  line = "{each("", "2 2", "2 2 2 2")} run {remark.map(word => word.text).join(" ")}"
  expect refusal(direct.replace("\n2.0\n", "\n{line}\n")) == "line 2: expected a scale"
}

// Five atoms in a leaning cell, at positions that are counted in 1e-16 Å.
fn cartesian_file(points: [[Int; 3]]) -> Text {
  lines = points.map(point => point.map(n => decimal.text(n, 16)).join(" "))
  "C\n1.01\n4.1 0.2 0\n0.7 5.3 0\n-1.1 0.9 6.7\nC\n5\nCartesian\n{lines.join("\n")}"
}

test "a Cartesian file's order and origin make no difference to the standard form" (seed: u32) {
  var rng = random.new(seed)
  width = 40 * structures.whole_cell
  points = List.filled_by(5, _ => [rng.below(width), rng.below(width), rng.below(width)])
  shift = [rng.between(-99 * width, 99 * width), rng.below(width), -rng.below(width)]
  var moved = points.map(point => [point[0] + shift[0], point[1] + shift[1], point[2] + shift[2]])
  rng.shuffle(edit moved)
  expect standard.form(parse(cartesian_file(moved), "POSCAR").atoms)
    == standard.form(parse(cartesian_file(points), "POSCAR").atoms)
}

fn refusal(text: Str) -> Text {
  _ = parse(text, "POSCAR") catch e { return e.reason }
  "accepted"
}

test "a Cartesian position that can't be kept is refused" {
  file = direct.replace("Direct", "Cartesian")
  expect refusal(file.replace("0.25", each("nan", "1e99"))) == "line 10: expected a position"
  expect refusal(file.replace("0.25", "2002"))
    == "a position is more than 1000 cells from the origin"
  expect refusal(file.replace("0.25", "-2002"))
    == "a position is more than 1000 cells from the origin"
  expect refusal(file.replace("0.25", "1999")) == "accepted"
  expect refusal("C\n1e13\n4e-13 0 0\n0 4e-13 0\n0 0 4e-13\nC\n1\nCartesian\n0 0 1e-13")
    == "the scale is too large for Cartesian positions"
}

test "each of three scales applies to its own coordinate of a Cartesian position" {
  atoms =
    parse("C\n1 2 1e10\n4 0 0\n2 2 0\n0 0 4e-10\nC\n2\nCart\n3 1 1e-10\n1 0 3e-10", "POSCAR").atoms
  quarter = structures.whole_cell / 4
  expect atoms.map(one => [one.x, one.y, one.z])
    == [[2 * quarter, 2 * quarter, quarter], [quarter, 0, 3 * quarter]]
}

expect refusal("") == "line 1: expected a comment"
expect refusal(direct.replace("\n2.0\n", "\n0\n")) == "line 2: expected a scale"
expect refusal(direct.replace("Cs Cl\n", "")) == `line 6: "1" isn't an element`
expect refusal(direct.replace("1 1", "1 99999999999")) == "line 11: expected a position"

expect refusal(direct + "\n0.1 0.1 0.1")
  == "line 11: there is more after the last atom that was counted"

expect refusal(direct + "\n\n" + direct)
  == "line 12: there is more after the last atom that was counted"

test "a trajectory's later structures aren't taken for velocities" {
  first = direct.replace("Direct", "Direct configuration=     1")
  expect refusal(first) == "accepted"
  expect refusal(first + "\nDirect configuration=     2\n0.0 0.0 0.0\n0.5 0.5 0.1\n")
    == "line 11: there is more after the last atom that was counted"
}

table Break | text: Str {
  blank     | ""
  spaces    | " \t"
  comment   | "# next"
  direct    | "Direct"
  cartesian | " CARTESIAN "
}

table Row    | text: Str {
  whole      | "0 0 0"
  scientific | "  -0.1E-02 .5 0.25"
  labeled    | "0.5 0.25 0.5 Cl"
  flagged    | "0.5 0.25 0.5 T T F"
}

data Frame { first: Break, more: Break?, rows: [Row; 2] }

fn Frame.lines(self) -> Text {
  more = if @more is some(line) { "\n{line.text}" } else { "" }
  "\n{@first.text}{more}\n{@rows[0].text}\n{@rows[1].text}"
}

test "whatever sets frames apart, only one can pass for velocities" (
  frames: List<Frame>,
  has_lattice: Bool,
  has_predictor: Bool,
  ending: Break,
) {
  var file: Text = direct
  if has_lattice {
    file.add("\nLattice velocities and vectors\n1" + "\n0 0 0".repeat(6))
  }

  for frame in frames { file.add(frame.lines()) }
  if has_predictor {
    file.add("\n\n1\n2.0\n0.1E+01 0.0 0.0 0.0" + "\n0 0 0".repeat(6))
  }

  file.add("\n{ending.text}\n")
  expect (refusal(file) == "accepted") == (frames.size <= 1)
}

test "a damaged file is read or refused, and never panics" (at: u8, byte: u8?, is_cartesian: Bool) {
  var damaged = copy direct.replace("Direct", if is_cartesian { "Cart" } else { "Direct" }).bytes
  place = Int(at) % damaged.size
  if byte is some(new) { damaged[place] = new } else { damaged.truncate(place) }
  _ = refusal(damaged.utf8_lossy())
}
