import random
import vectors { vec3 }
import ./samples { atom_at, box }

const sample = """
  data_sample
  _cell_length_a 4.0(1)
  _cell_length_b '5'
  _cell_length_c 6e0
  _cell_angle_alpha 90
  _cell_angle_beta 90.
  _cell_angle_gamma 90.00
  loop_ _atom_site_label _atom_site_fract_x _atom_site_fract_y _atom_site_fract_z
  _atom_site_occupancy
  Fe1 0 0 0 1
  D2 .25(12) 0.5 -1.5 ?

  """

fn read(text: Str) -> Structure {
  parse(cif_syntax.blocks(text).last() else panic("one"), "name")
}

fn reason(text: Str) -> Text {
  _ = read(text) catch e {
    return match e {
      Invalid(invalid) => invalid.reason
      Disordered(disordered) => "it is disordered: {disordered.reason}"
    }
  }

  "it was read"
}

// The sample, with one change.
fn changed(from: Str, to: Str) -> Text { sample.replace_first(from, to) }

test "a cell and its sites are read, with tags in any case" {
  structure = read(each(sample, sample.replace("_cell", "_CELL").replace("_site", "_Site")))
  expect structure.cell == box(4.0, 5.0, 6.0)
  expect structure.atoms == [atom_at(26, vec3(0.0, 0.0, 0.0)), atom_at(1, vec3(0.25, 0.5, -1.5))]
}

test "each angle is between the other two axes" {
  cell = read(changed("alpha 90", "alpha 70").replace("90.00", "115").replace("90.", "85")).cell
  angles = [(cell.y, cell.z), (cell.x, cell.z), (cell.x, cell.y)].map(((one, other)) => {
    (one.dot(other) / (one.length() * other.length())).acos().to_degrees().round_to(9)
  })

  expect angles == [70.0, 85.0, 115.0]
  expect [cell.x, cell.y, cell.z].map(axis => axis.length().round_to(9)) == [4.0, 5.0, 6.0]
}

test "a lone site needs no loop, and its type symbol outranks its label" {
  site = "_atom_site_label Cl1 _atom_site_type_symbol Fe3+ _atom_site_fract_z 0.5 "
    + "_atom_site_fract_y 0 _atom_site_fract_x 0"
  cell = sample.cut_text("loop_").0
  expect read(cell + site).atoms == [atom_at(26, vec3(0.0, 0.0, 0.5))]
  expect reason(cell + site.replace("Fe3+", "?")) == "a value of _atom_site_type_symbol is missing"
}

test "what's missing or bad is refused, with its reason" {
  (from, to, expected) = each(
    ("_cell_length_a", "_other", "_cell_length_a is missing"),
    ("4.0(1)", "?", "a value of _cell_length_a is missing"),
    ("4.0(1)", "4.0(", `_cell_length_a: "4.0(" isn't a number`),
    ("4.0(1)", "4.0()", `_cell_length_a: "4.0()" isn't a number`),
    ("4.0(1)", "nan", `_cell_length_a: "nan" isn't a number`),
    ("4.0(1)", "-4", "_cell_length_a is negative"),
    ("4.0(1)", "0.4", "each axis has to be from 0.5 to 10000 Å long"),
    ("4.0(1)", "4 _CELL_LENGTH_A 5", "_cell_length_a is given more than once"),
    ("_cell_length_a", "loop_ _cell_length_a 3", "_cell_length_a has more than one value"),
    ("90.00", "270", "_cell_angle_gamma has to be between 0 and 180 degrees"),
    ("90.00", "179.9999", "the cell is flat"),
    ("90\n_cell_angle_beta 90.", "20 _cell_angle_beta 30", "no cell has these angles"),
    ("_label", "_other", "_atom_site_type_symbol and _atom_site_label are both missing"),
    ("fract_y", "cartn_y", "_atom_site_fract_y is missing"),
    ("D2", "OW1", `"OW1" doesn't name an element`),
    ("-1.5", ".", "a value of _atom_site_fract_z is missing"),
    ("-1.5", "1001", `"1001" isn't a coordinate from -1000 to 1000`),
    ("?", "most", `_atom_site_occupancy: "most" isn't a number`),
    ("?", "", "the loop of _atom_site_label is unfinished"),
    (
      "?",
      "? loop_ _atom_site_type_symbol H Fe",
      "_atom_site_type_symbol isn't in the same loop as _atom_site_fract_x",
    ),
    ("?", "? _symmetry_equiv_pos_as_xyz x,y", `"x,y" isn't a symmetry operation`),
    ("?", "? _symmetry_equiv_pos_as_xyz -x,y,z", "the symmetry operations don't form a group"),
    ("data_sample", "", "a crystal comes before the first data_ line"),
  )

  expect reason(changed(from, to)) == expected
}

test "the newer tag for operations outranks the older" {
  older = "loop_ _symmetry_equiv_pos_as_xyz x,y,z -x,-y,-z\n"
  newer = "loop_ _space_group_symop_operation_xyz x,y,z x,y,z+1/2\n"
  expect read(sample + older).atoms.size == 3
  expect read(sample + each(older + newer, newer + older)).atoms.size == 4
}

test "a space group other than P1 needs its operations" {
  operations =
    each("", "_symmetry_equiv_pos_as_xyz X,Y,Z", "loop_ _symmetry_equiv_pos_as_xyz x,y,z x+1,y,z")
  (tag, p1, other) = each(
    ("_symmetry_space_group_name_H-M", "'P 1'", "P-1"),
    ("_space_group_name_H-M_alt", "p1", "C1"),
    ("_space_group_name_Hall", "' P 1'", "-P_1"),
    ("_symmetry_space_group_name_Hall", "?", "P2yb"),
    ("_space_group.name_Schoenflies", "C1^1", "Oh^5"),
    ("_space_group_IT_number", "1", "225"),
    ("_symmetry_Int_Tables_number", ".", "11"),
  )

  expect read("{sample}{operations} {tag} {p1}").atoms.size == 2
  expect reason("{sample}{operations} {tag} {other}")
    == "the space group is \"{other}\", but its operations aren't listed"
}

const operation_tags: List<Text> = [
  "_space_group_symop_operation_xyz", "_symmetry_equiv_pos_as_xyz",
  "_space_group_symop.operation_xyz", "_symmetry_equiv.pos_as_xyz",
]

table Extra     | tag: Str                                     | hides_atoms: Bool {
  magnetic_name | "_space_group_magn.name_BNS"                 | true
  magnetic      | "_space_group_symop_magn_operation.xyz"      | true
  magnetic_old  | "_magnetic_space_group_symop_operation_xyz"  | true
  modulated     | "_space_group_symop_ssg_operation_algebraic" | true
  dotted_name   | "_space_group.ssg_name"                      | true
  superspace    | "_superspace_group_symop.id"                 | true
  moment        | "_atom_site_moment.magnitude"                | false
  supercell     | "_cell_supercell"                            | false
  system        | "_space_group_crystal_system"                | false
}

type Copies = Int where 1 <= it <= 4

// Each of the tags for operations may list a group that makes so many copies along the first axis.
test "whatever gives a block's symmetry, it's read with all its atoms or refused" (
  copies: [Copies?; 4],
  extras: [Extra?; 2],
  seed: u32,
) {
  var rng = random.new(seed), parts = List<Text>()
  for at, listed in copies {
    count = listed else continue
    operations = List.filled_by(count, n => "x+{n}/{count},y,z")
    parts.push("loop_ {operation_tags[at]} {operations.join(" ")}")
  }

  for extra in extras {
    if extra is some(one) {
      parts.push("{one.tag} {if rng.chance(0.5) { "?" } else { "2" }}")
    }
  }

  rng.shuffle(edit parts)
  cased = parts.map(part => if rng.chance(0.5) { part.upper_ascii() } else { part })
  text = sample + cased.join("\n")
  expected = copies.filter_map(listed => listed).first() else 1
  if expected == 1 and extras.any(extra => extra?.hides_atoms == true) {
    expect reason(text).contains("gives magnetic or modulated symmetry")
  } else {
    expect read(text).atoms.size == 2 * expected
  }
}

test "a site under 0.99 is partly occupied" {
  expect read(changed("?", each(".", "0.99", "0.990(5)", "1.02"))).atoms.size == 2
  expect reason(changed("?", each("0.9899", "0"))) == "it is disordered: a site is partly occupied"
}

test "a disordered block has all of its sites' elements, unless something else is wrong" {
  text = each(changed("?", "0"), changed(".25(12) 0.5 -1.5", "0 0 0"))
  elements = disorder.elements_of(read(sample).atoms)
  expect read(text) fails Disordered { name: "name", .. }
  _ = read(text) catch Disordered(found) { expect found.elements == elements }

  damaged = each(
    text.replace("4.0(1)", "0.4"),
    text + "Xx 0 0 0 1",
    text + "O 0 0 0 half",
    text + "_space_group_IT_number 2",
    text + "O 1000 0 0 1 loop_ _symmetry_equiv_pos_as_xyz x,y,z x+1/2,y,z",
  )

  expect read(damaged) fails Invalid { .. }
}

table Attached | text: Str | is_some: Bool? {
  zero         | "0"       | false
  padded_zero  | "0.00(1)" | false
  unknown      | "?"       | false
  inapplicable | "."       | false
  negative     | "-1"      | false
  one          | "1"       | true
  quoted       | "'3'"     | true
  fraction     | "0.01(1)" | true
  word         | "two"     | none
  quoted_mark  | "'?'"     | none
}

data Described { is_hydrogen: Bool, is_partial: Bool, attached: Attached }

test "a crystal is compared only if its sites place all of its atoms, and no element is lost" (
  first: Described,
  others: [Described?; 2],
) {
  sites = [first] + others.filter_map(site => site)
  var text = sample.cut_text("Fe1").0 + "_atom_site_Attached_Hydrogens\n"
  for at, site in sites {
    (label, occupancy) = (if site.is_hydrogen { "H" } else { "O" }, 1 - Int(site.is_partial))
    text.add("{label} 0 0 0.{3 * at} {occupancy} {site.attached.text}\n")
  }

  if sites.any(site => site.attached.is_some is none) {
    expect read(text) fails Invalid { .. }
  } else if sites.all(site => site.attached.is_some == false and not site.is_partial) {
    expect read(text).atoms.size == sites.size
  } else {
    var expected = [false; 119]
    expected[1] = sites.any(site => site.is_hydrogen or site.attached.is_some == true)
    expected[8] = sites.any(site => not site.is_hydrogen)
    expect read(text) fails Disordered { .. }
    _ = read(text) catch Disordered(found) { expect found.elements == expected }
  }
}

test "a block that would be reported anyway gives only its flaw" {
  text = "_title\n;\n_cell_length_a 3\n; stray"
  expect reason(sample + text) == `the value "stray" has no tag`
  expect reason("data_x {text}\n;").ends_with("never ends, and takes the rest of the file")
}

const odd_words: List<Text> = [
  "?", "0", "-1000", "1000", "0.5", "9999", "1e400", "0.001", "179.99", "é", "'", "loop_", "_x",
  "data_", "", "x,y,z", "-x+1000,y,z", "1000x+999y,x+y,z", "x+1000y,-y,z",
]

test "a damaged block is read or refused, and never stops the program" (seed: u32) {
  var rng = random.new(seed)
  text = sample + "loop_ _symmetry_equiv_pos_as_xyz x,y,z -x,-y,-z"
  var words = text.words().map(word => "{word}")
  for _ in 0..1 + rng.below(3) {
    words[rng.below(words.size)] = odd_words[rng.below(odd_words.size)]
  }

  expect not reason(words.join("\n")).is_empty()
}
