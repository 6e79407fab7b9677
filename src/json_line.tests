const line = `{"id":"CsCl","energy":-3,"cell":[[4,0,0],[1,5,0],[0,0,6]],"atoms":[["Cs",0,0,0],["Cl",0.5,-0.25,1.5]]}`

test "a line is read, and its other fields are skipped" {
  structure = parse(line)
  quarter = structures.whole_cell / 4
  expect structure.name == "CsCl" and structure.cell.y == vec3(1.0, 5.0, 0.0)
  expect structure.atoms[1] == Atom { element: 17, x: 2 * quarter, y: -quarter, z: 6 * quarter }
  expect structure.volume_per_atom() == 60.0
}

fn refusal(from: Str, to: Str) -> Text {
  _ = parse(line.replace(from, to)) catch e { return e.reason }
  "accepted"
}

expect refusal(`"Cl"`, `"CL"`) == `"CL" isn't an element`
expect refusal("1.5]", "1.5,0.9]") == `"atoms[1]": must be [element, x, y, z]`
expect refusal("1.5]", "true]") == `"true" isn't a coordinate from -1000 to 1000`
expect refusal(",[0,0,6]", "").starts_with(`"cell": `)
expect refusal(`"id"`, `"name"`).starts_with(`"id": `)

test "a damaged line is read or refused, and never panics" (at: u8, byte: u8) {
  var damaged = copy line.bytes
  damaged[Int(at) % damaged.size] = byte
  _ = parse(damaged) catch _ { return }
}
