const direct = """
  Caesium chloride
  2.0
    2.0 0.0 0.0
    0.5 2.0 0.0
    0.0 0.0 4.0
  Cs Cl
  1 1
  Direct
  0.0 0.0 0.0
  0.5 0.25 0.5 Cl
  """

fn sample() -> Structure { parse(direct, "POSCAR") }

test "a plain file is read" {
  half = structures.whole_cell / 2
  expect sample().name == "POSCAR" and sample().cell.y == vec3(1.0, 4.0, 0.0)
  expect sample().atoms[1] == Atom { element: 17, x: half, y: half / 2, z: half }
}

test "other ways to write it give the same structure" {
  other = parse(
    each(
      direct.replace("\n2.0\n", "\n-128 ! the volume\n"),
      direct.replace("\n2.0\n", "\n2 2 2\n"),
      direct.replace("Cs Cl", "Cs_sv/6a2f546d Cl/"),
      direct.replace("Direct", "Selective dynamics\ndirect").replace("0.5 Cl", "0.5 T T F"),
      direct.replace("Direct", "Cartesian").replace("0.5 0.25 0.5", "1.125 0.5 2.0"),
      direct.replace("\n", "\r\n"),
      direct + "\n\n0.1E-01 0.0 0.0\n0.0 0.0 0.0\n",
      direct + "\nCartesian\n0.1E-01 0.0 0.0\n0.0 0.0 0.0\n",
      direct + "\nLattice velocities and vectors\n1\n" + "0.0 0.0 0.0\n".repeat(6),
    ),
    "POSCAR",
  )

  expect other.atoms == sample().atoms and (other.cell.z - sample().cell.z).length() < 1e-12
}

fn refusal(text: Str) -> Text {
  _ = parse(text, "POSCAR") catch e { return e.reason }
  "accepted"
}

expect refusal("") == "line 1: expected a comment"
expect refusal(direct.replace("\n2.0\n", "\n0\n")) == "line 2: expected a scale"
expect refusal(direct.replace("Cs Cl\n", "")) == `line 6: "1" isn't an element`
expect refusal(direct.replace("1 1", "1 99999999999")) == "line 11: expected a position"

expect refusal(direct + "\n0.1 0.1 0.1")
  == "line 11: there is more after the last atom that was counted"

expect refusal(direct + "\n\n" + direct)
  == "line 12: there is more after the last atom that was counted"

test "a trajectory's later structures aren't taken for velocities" {
  first = direct.replace("Direct", "Direct configuration=     1")
  expect refusal(first) == "accepted"
  expect refusal(first + "\nDirect configuration=     2\n0.0 0.0 0.0\n0.5 0.5 0.1\n")
    == "line 11: there is more after the last atom that was counted"
}

test "a damaged file is read or refused, and never panics" (at: u8, byte: u8?, is_cartesian: Bool) {
  var damaged = copy direct.replace("Direct", if is_cartesian { "Cart" } else { "Direct" }).bytes
  place = Int(at) % damaged.size
  if byte is some(new) { damaged[place] = new } else { damaged.truncate(place) }
  _ = refusal(damaged.utf8_lossy())
}
