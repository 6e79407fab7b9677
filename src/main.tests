// These tests run the real main on a simulated machine, for its options and its report. Those of
// each other subject have a file in end_to_end/.
import server/scenarios { CommandResult, run_command, write_file }
import ./end_to_end/helpers { alloy_atoms, boxed, caesium_chloride, exact_match }

pub const example_known: [u8] = embed "../examples/known.jsonl"
pub const example_predicted: [u8] = embed "../examples/predicted.jsonl"

// The machine starts with no files.
pub fn with_tool(scene: fn()) { scenarios.run(main, autostart: false, scene) }

// The machine starts with README.md's known.jsonl and predicted.jsonl.
pub fn with_examples(scene: fn()) {
  with_tool(() => {
    write_file("known.jsonl", example_known)
    write_file("predicted.jsonl", example_predicted)
    scene()
  })
}

// The line of the report that starts with this name.
fn verdict_line(arguments: Str, name: Str) -> Text {
  report = run_command("known.jsonl predicted.jsonl {arguments}").stdout
  "{report.lines().first_where(line => line.starts_with(name)) else "none"}"
}

test "the examples give a match, a near match and two with none" with scenarios {
  with_examples(() => {
    expect run_command("known.jsonl predicted.jsonl") == CommandResult {
      stdout: """
        run-1 (ClNa): match
          match with rock salt: atoms within 0.011 Å, strain 0.89%
            axes (a, b, c) -> (a-b+c, -a+b+c, -a-b+c), shift (-0.1000, 0.0000, 0.4980), 8 pairs
        run-2 (BaO3Ti): near match
          near match with cubic perovskite: atoms within 0.140 Å, strain 5.00%
            axes (a, b, c) -> (a, b, c), shift (0.0000, 0.0000, 0.0050), 5 pairs
        run-3 (Cu): no match found (compared with 1 reference)
        run-4 (ClCs): no match found (no reference has this composition)

        """,
      stderr: "crystal-new: 1 matched, 1 nearly matched, 2 with no match found\n",
    }
  })
}

test "options move the lines between verdicts" with scenarios {
  with_examples(() => {
    expect verdict_line("--tolerance 0.15 --strain 5", "run-2") == "run-2 (BaO3Ti): match"
    expect verdict_line("--tolerance 0.15", "run-2") == "run-2 (BaO3Ti): near match"
    expect verdict_line("--strain 5", "run-2") == "run-2 (BaO3Ti): near match"
    expect verdict_line("--near 1", "run-2")
      == "run-2 (BaO3Ti): no match found (compared with 1 reference)"
    expect verdict_line("--strain 0.1", "run-1")
      == "run-1 (ClNa): no match found (no reference of this composition is close in volume per atom)"
    expect verdict_line("--pairs", "      Ti") == "      Ti 1 -> 1"
    expect run_command("known.jsonl predicted.jsonl --tolerance 0").exit_code == 2
    expect run_command("known.jsonl").exit_code == 2
  })
}

test "a name can't forge a line of the report" with scenarios {
  with_examples(() => {
    write_file("odd.jsonl", example_predicted.replace("run-4", `x\nrun-5`))
    expect run_command("known.jsonl odd.jsonl").stdout.contains("x\u{FFFD}run-5 (ClCs)")
  })
}

test "--json gives a line for each prediction" with scenarios {
  with_examples(() => {
    report = run_command("known.jsonl predicted.jsonl --json").stdout
    lines = report.lines()
    expect lines.size == 4 and lines[0].contains(`"verdict":"match"`)
    expect lines[1].contains(`"reference":"cubic perovskite","verdict":"near match"`)
    expect lines[2]
      == `{"id":"run-3","formula":"Cu","verdict":"no match found","same_composition":1,"compared":1,"search_complete":true,"findings":[],"disordered":[]}`
  })
}

// The start of a data block, with its three lengths and then its three angles.
fn cif_block(name: Str, cell: Str) -> Text {
  tags = ["length_a", "length_b", "length_c", "angle_alpha", "angle_beta", "angle_gamma"]
  values = cell.words().list()
  "data_{name}\n" + List.filled_by(6, at => "_cell_{tags[at]} {values[at]}\n").join("")
}

fn cif_operations(operations: Str) -> Text {
  "loop_\n_symmetry_equiv_pos_as_xyz\n{operations.replace(" ", "\n")}\n"
}

const site_tags =
  "loop_\n_atom_site_label\n_atom_site_fract_x\n_atom_site_fract_y\n_atom_site_fract_z\n"

const marcasite = """
  # From the collection
  data_global
  _publ_section_title
  ;
  Marcasite, refined again. Text may hold anything:
  data_not_a_block
  loop_ _cell_length_a 9
  ;
  _publ_contact_author_name 'the group's #2 lab'

  data_FeS2
  _symmetry_space_group_name_H-M 'P n n m'
  _cell_length_a 4.443(1)
  _cell_length_b 5.425(1)
  _cell_length_c 3.387(2)  # in angstroms
  _cell_angle_alpha 90
  _cell_angle_beta 90.
  _cell_angle_gamma 90.00
  loop_
  _space_group_symop_id
  _space_group_symop_operation_xyz
  1 'x, y, z'
  2 '-x, -y, z'
  3 '-x+1/2, y+1/2, -z+1/2'
  4 '-x, -y, -z'
  5 'x+1/2, -y+1/2, -z+1/2'
  6 'x, y, -z'
  7 'x+1/2, -y+1/2, z+1/2'
  8 '-x+1/2, y+1/2, z+1/2'
  loop_
  _atom_site_label
  _atom_site_type_symbol
  _atom_site_fract_x
  _atom_site_fract_y
  _atom_site_fract_z
  _atom_site_occupancy
  M1 Fe2+ 0 0 0 1.0
  X1 S1- 0.200(1) 0.378(1) 0 0.99(1)
  loop_
  _atom_site_aniso_label
  _atom_site_aniso_U_11
  M1 0.007
  X1 ?

  """

test "a CIF from a journal is a reference, named by its path and its block" with scenarios {
  with_tool(() => {
    write_file("known/marcasite.cif", marcasite)
    atoms = `["S",0.3,0.578,0.3],["S",0.9,0.822,0.3],["S",0.4,0.078,0.8],["S",0.8,0.322,0.8],`
      + `["Fe",0.1,0.2,0.3],["Fe",0.6,0.7,0.8]`
    write_file("run.jsonl", boxed("run", "4.443 5.425 3.387", atoms))
    expect run_command("known run.jsonl") == CommandResult {
      stdout: """
        run (FeS2): match
          match with known/marcasite.cif:FeS2: atoms within 0.000 Å, strain 0.00%
            axes (a, b, c) -> (a, b, c), shift (-0.1000, -0.2000, -0.3000), 6 pairs

        """,
      stderr: "crystal-new: 1 matched, 0 nearly matched, 0 with no match found\n",
    }
  })
}

test "a CIF in capitals with a rounded site matches its atoms in full" with scenarios {
  with_tool(() => {
    cell = "3.21 3.21 5.21 90 90 120"
    write_file(
      "known.cif",
      cif_block("magnesium", cell)
        + site_tags
        + "Mg1 0.333333 0.666667 0.25\nMg2 0.666667 0.333333 0.75\n",
    )
    text = "DATA_Mg\nLOOP_\n_ATOM_SITE_FRACT_Z\n_ATOM_SITE_LABEL\n_ATOM_SITE_FRACT_X\n"
      + "_ATOM_SITE_FRACT_Y\n.25 Mg1 .33 .67\n"
      + cif_block("", cell).trim_prefix("data_\n").upper_ascii()
      + cif_operations(
        "X,Y,Z X-Y,X,1/2+Z Y,X,-Z -X,-Y,-Z -Y,X-Y,Z X,X-Y,1/2-Z -X+Y,-X,1/2-Z -X+Y,Y,1/2-Z "
          + "-Y,-X,Z -X,-Y,1/2+Z X-Y,-Y,-Z Y,-X+Y,-Z -X,-X+Y,1/2+Z -X,-X+Y,-Z Y,-X+Y,1/2+Z X-Y,-Y,1/2+Z "
          + "-X+Y,-X,Z -Y,-X,1/2-Z X,Y,1/2-Z -X+Y,Y,Z X,X-Y,Z -Y,X-Y,1/2-Z X-Y,X,-Z Y,X,1/2+Z"
      )
    write_file("MG.CIF", text.replace("\n", "\r\n"))
    result = run_command("known.cif MG.CIF --tolerance 0.005")
    expect result.exit_code == 0 and result.stdout == """
      MG.CIF:Mg (Mg): match
        match with known.cif:magnesium: atoms within 0.000 Å, strain 0.00%
          axes (a, b, c) -> (a, b, c), shift (0.0000, 0.0000, 0.0000), 2 pairs

      """
  })
}

test "--pairs numbers a CIF's atoms by their first copy" with scenarios {
  with_tool(() => {
    cell = "4.1 5.2 6.3 81 85 77"
    write_file(
      "known.cif",
      cif_block("known", cell)
        + cif_operations("x,y,z -x,-y,-z")
        + site_tags
        + "Cu1 0 0 0\nCl1 0.21 0.27 0.13\nO1 0.12 -0.24 0.22\n",
    )
    write_file(
      "run.cif",
      cif_block("run", cell)
        + "_symmetry_space_group_name_H-M 'P 1'\n"
        + site_tags
        + "O1 -0.12 0.24 -0.22\nO2 0.12 -0.24 0.22\nCl1 -0.21 -0.27 -0.13\nCl2 0.21 0.27 0.13\n"
        + "Cu1 0 0 0\nCu2 1 0 0\n",
    )
    result = run_command("known.cif run.cif --pairs")
    expect result.exit_code == 0 and result.stdout == """
      run.cif:run (Cl2CuO2): match
        match with known.cif:known: atoms within 0.000 Å, strain 0.00%
          axes (a, b, c) -> (a, b, c), shift (0.0000, 0.0000, 0.0000), 5 pairs
            O 0+a+c -> 4+a+c
            O 1+a+b+c -> 3+a+b+c
            Cl 2+2a+b+c -> 2+2a+b+c
            Cl 3+a+c -> 1+a+c
            Cu 4+a+b+c -> 0+a+b+c

      """
  })
}

const brick = "3.9 4.1 4.4 90 90 90"

fn brick_line(name: Str) -> Text { caesium_chloride(name, "3.9 4.1 4.4") }

const brick_sites = "Cs1 0 0 0\nCl1 0.5 0.5 0.5\n"

test "a prediction with a split site is disordered, and one that's only rounded isn't"
    with scenarios {
  with_tool(() => {
    mirrored = cif_operations("x,y,z x,y,-z") + site_tags
    write_file("known.jsonl", brick_line("CsCl"))
    write_file(
      "runs.cif",
      cif_block("split", brick)
        + mirrored
        + "Cs1 0 0 0.02\nCl1 0.5 0.5 0.5\n"
        + cif_block("rounded", brick)
        + mirrored
        + "Cs1 0 0 0\nCl1 0.5 0.5 0.49\n",
    )
    expect run_command("known.jsonl runs.cif") == CommandResult {
      exit_code: 1,
      stdout: exact_match("runs.cif:rounded (ClCs)", "CsCl", 2),
      stderr: """
        crystal-new: runs.cif:split: it is disordered: two atoms are within 0.5 Å
        crystal-new: 1 matched, 0 nearly matched, 0 with no match found, 1 unreadable

        """,
    }
  })
}

test "each block that can't be read counts as one, and the others still read" with scenarios {
  with_tool(() => {
    blocks = [
      cif_block("label", brick) + site_tags + "Cs1 0 0 0\nOW1 0.5 0.5 0.5\n",
      cif_block("no_group", brick) + cif_operations("x,y,z -y,x,z") + site_tags + brick_sites,
      cif_block("short_loop", brick) + site_tags + "Cs1 0 0 0\nCl1 0.5 0.5\n",
      cif_block("no_angle", "3.9 4.1 4.4 90 90 ?") + site_tags + brick_sites,
      cif_block("heavy", "4.07 4.07 4.07 90 90 90")
        + cif_operations("x,y,z x+0.5,y+0.5,z")
        + site_tags
        + "Li1 0 0 0\nD1 0.5 0 0\n",
    ]

    write_file("known.jsonl", brick_line("CsCl"))
    write_file("runs.cif", blocks.join(""))
    write_file("paper.cif", "data_global\n_journal_year 1999\n")
    expect run_command("known.jsonl runs.cif paper.cif") == CommandResult {
      exit_code: 1,
      stdout: "runs.cif:heavy (HLi): no match found (no reference has this composition)\n",
      stderr: """
        crystal-new: runs.cif:label: "OW1" doesn't name an element
        crystal-new: runs.cif:no_group: the symmetry operations don't form a group
        crystal-new: runs.cif:short_loop: the loop of _atom_site_label is unfinished
        crystal-new: runs.cif:no_angle: a value of _cell_angle_gamma is missing
        crystal-new: paper.cif: the file has no data block with a crystal
        crystal-new: 0 matched, 0 nearly matched, 1 with no match found, 5 unreadable

        """,
    }
  })
}

test "a crystal that an endless text swallows, or that has no block, isn't passed over"
    with scenarios {
  with_tool(() => {
    crystal = cif_block("run", brick) + site_tags + brick_sites
    write_file("known.jsonl", brick_line("CsCl"))
    write_file("runs.cif", concat([
      crystal.trim_prefix("data_run"),
      crystal,
      "data_paper _author M",
      [0xFC],
      "ller _title\n;",
      crystal,
    ]))
    expect run_command("known.jsonl runs.cif") == CommandResult {
      exit_code: 1,
      stdout: exact_match("runs.cif:run (ClCs)", "CsCl", 2),
      stderr: """
        crystal-new: runs.cif: a crystal comes before the first data_ line
        crystal-new: runs.cif:paper: a text that starts with ";" never ends, and takes the rest of the file
        crystal-new: 1 matched, 0 nearly matched, 0 with no match found, 2 unreadable

        """,
    }
  })
}

test "a crystal between two titles that lack their closing semicolons isn't passed over"
    with scenarios {
  with_tool(() => {
    write_file("known.jsonl", boxed("known", "3 4 5", `["Cu",0,0,0]`))
    parts = [
      "data_journal\n_journal_name_full Acta Cryst\n",
      "data_paper1\n_publ_section_title\n;\nOn copper\n",
      cif_block("copper", "3 4 5 90 90 90") + site_tags + "Cu1 0 0 0\n",
      "data_paper2\n_publ_section_title\n;\nOn iron\n",
      cif_block("iron", "3 4 5 90 90 90") + site_tags + "Fe1 0 0 0\n",
    ]

    write_file("runs.cif", parts.join(""))
    expect run_command("known.jsonl runs.cif") == CommandResult {
      exit_code: 1,
      stdout: "runs.cif:iron (Fe): no match found (no reference has this composition)\n",
      stderr: """
        crystal-new: runs.cif:paper1: the value "On" has no tag, and a text with no closing ";" may have swallowed a crystal
        crystal-new: 0 matched, 0 nearly matched, 1 with no match found, 1 unreadable

        """,
    }

    as_collection = run_command("runs.cif known.jsonl")
    expect as_collection.exit_code == 2 and as_collection.stdout == ""
  })
}

test "a reference that names a space group but has no operations stops the screening"
    with scenarios {
  with_tool(() => {
    write_file("known/cscl.jsonl", brick_line("CsCl"))
    write_file(
      "known/salt.cif",
      cif_block("NaCl", "5.64 5.64 5.64 90 90 90")
        + "_symmetry_space_group_name_H-M 'F m -3 m'\n"
        + site_tags
        + "Na1 0 0 0\nCl1 0.5 0.5 0.5\n",
    )
    write_file("run.jsonl", brick_line("run"))
    expect run_command("known run.jsonl") == CommandResult {
      exit_code: 2,
      stderr: """
        crystal-new: known/salt.cif:NaCl: the space group is "F m -3 m", but its operations aren't listed
        crystal-new: nothing was screened, because the reference collection can't all be read

        """,
    }
  })
}

fn ordered_line() -> Text {
  atoms = `["Cs",0,0,0],["Rb",0.5,0,0],["Cl",0.25,0.5,0.5],["Cl",0.75,0.5,0.5]`
  boxed("ordered", "8.06 4.03 4.03", atoms)
}

const cube = "4.03 4.03 4.03 90 90 90"

test "disordered references are set aside, and named by predictions with their elements"
    with scenarios {
  with_tool(() => {
    occupied = site_tags + "_atom_site_occupancy\n"
    blocks = [
      cif_block("vacant", brick) + occupied + "Cs1 0 0 0 0.98\nCl1 0.5 0.5 0.5 .\n",
      cif_block("plain", brick) + occupied + "Cs1 0 0 0 ?\nCl1 0.5 0.5 0.5 1\n",
      cif_block("mixed", cube) + occupied + "Cs1 0 0 0 0.5\nRb1 0 0 0 0.5\nCl1 0.5 0.5 0.5 1\n",
      cif_block("crammed", brick) + site_tags + brick_sites + "Cl2 0.5 0.5 0.55\n",
    ]

    rubidium = boxed("rubidium", "3.94 3.94 3.94", `["Rb",0,0,0],["Cl",0.5,0.5,0.5]`)
    write_file("known.cif", blocks.join(""))
    write_file("runs.jsonl", brick_line("run") + ordered_line() + rubidium)
    expect run_command("known.cif runs.jsonl") == CommandResult {
      stdout: """
        run (ClCs): match
          match with known.cif:plain: atoms within 0.000 Å, strain 0.00%
            axes (a, b, c) -> (a, b, c), shift (0.0000, 0.0000, 0.0000), 2 pairs
          not compared with known.cif:vacant: it is disordered
          not compared with known.cif:crammed: it is disordered
        ordered (Cl2CsRb): no match found (no reference has this composition)
          not compared with known.cif:mixed: it is disordered
        rubidium (ClRb): no match found (no reference has this composition)

        """,
      stderr: """
        crystal-new: disordered references set aside: 3
        crystal-new: 1 matched, 0 nearly matched, 2 with no match found

        """,
    }
  })
}

test "screening goes on with only disordered references, and --json lists them" with scenarios {
  with_tool(() => {
    write_file(
      "known.cif",
      cif_block("mixed", cube) + site_tags + "Cs1 0 0 0\nRb1 0 0 0\nCl1 0.5 0.5 0.5\n",
    )
    write_file("runs.jsonl", ordered_line() + brick_line("run"))
    result = run_command("known.cif runs.jsonl --json")
    expect result.exit_code == 0 and result.stderr.contains("set aside: 1\n")
    expect result.stdout.lines() == [
      `{"id":"ordered","formula":"Cl2CsRb","verdict":"no match found","same_composition":0,"compared":0,"search_complete":true,"findings":[],"disordered":["known.cif:mixed"]}`,
      `{"id":"run","formula":"ClCs","verdict":"no match found","same_composition":0,"compared":0,"search_complete":true,"findings":[],"disordered":[]}`,
    ]
  })
}

const alloy_cell = "4 5 6 90 90 90"
const alloy_sites = "Li1 0 0 0\nAl1 0.4 0.3 0.2\nSi1 0.2 0.6 0.55\n"

// The alloy's atoms, and their copies by "-x,-y,z".
const turned_atoms = alloy_atoms + `,["Al",-0.4,-0.3,0.2],["Si",-0.2,-0.6,0.55]`

test "operations under a dotted tag are read" with scenarios {
  with_tool(() => {
    blocks = [
      cif_block("newer", alloy_cell),
      "loop_\n_space_group_symop.operation_xyz\nx,y,z\n-x,-y,z\n",
      site_tags + alloy_sites,
      cif_block("older", alloy_cell),
      "_space_group.name_H-M_alt 'P 1 1 2'\n",
      "loop_\n_symmetry_equiv.pos_as_xyz\nx,y,z\n-x,-y,z\n",
      site_tags + alloy_sites.replace("Li", "Na"),
    ]

    runs = [
      boxed("whole", "4 5 6", turned_atoms),
      boxed("named", "4 5 6", turned_atoms.replace("Li", "Na")),
      boxed("part", "4 5 6"),
    ]

    write_file("known.cif", blocks.join(""))
    write_file("runs.jsonl", runs.join(""))
    expect run_command("known.cif runs.jsonl") == CommandResult {
      stdout: exact_match("whole (Al2LiSi2)", "known.cif:newer", 5)
        + exact_match("named (Al2NaSi2)", "known.cif:older", 5)
        + "part (AlLiSi): no match found (no reference has this composition)\n",
      stderr: "crystal-new: 2 matched, 0 nearly matched, 1 with no match found\n",
    }
  })
}

// A block for bcc iron, which is simple cubic if its symmetry is lost.
fn iron_block(name: Str, symmetry: Str) -> Text {
  "{cif_block(name, "2.87 2.87 2.87 90 90 90")}{symmetry}\n{site_tags}Fe1 0 0 0\n"
}

fn iron_lines() -> Text {
  boxed("bcc", "2.87 2.87 2.87", `["Fe",0,0,0],["Fe",0.5,0.5,0.5]`)
    + boxed("simple", "2.87 2.87 2.87", `["Fe",0,0,0]`)
}

const only_special = "gives magnetic or modulated symmetry, but no ordinary operations are listed"

test "a reference with only magnetic symmetry stops the screening" with scenarios {
  with_tool(() => {
    symmetry = """
      _space_group_magn.name_BNS "I -1"
      _space_group_magn.number_BNS 2.4
      loop_ _space_group_symop_magn_operation.xyz x,y,z,+1 -x,-y,-z,+1
      loop_ _space_group_symop_magn_centering.xyz x,y,z,+1 x+1/2,y+1/2,z+1/2,+1
      """

    write_file("known.cif", iron_block("iron", symmetry))
    write_file("runs.jsonl", iron_lines())
    expect run_command("known.cif runs.jsonl") == CommandResult {
      exit_code: 2,
      stderr: """
        crystal-new: known.cif:iron: _space_group_magn.name_BNS {only_special}
        crystal-new: nothing was screened, because the reference collection can't all be read

        """,
    }
  })
}

test "a magnetic or modulated prediction is read only by ordinary operations" with scenarios {
  with_tool(() => {
    modulated = "loop_ _space_group_symop_ssg_operation_algebraic x1,x2,x3,x4"
    centered = "x1+1/2,x2+1/2,x3+1/2,x4"
    blocks = [
      iron_block("modulated", "_space_group_ssg_name 'I-1(abg)0' {modulated} {centered}"),
      iron_block(
        "superspace",
        "loop_ _superspace_group_symop.operation_algebraic x1,x2,x3,x4 {centered}",
      ),
      iron_block(
        "spins",
        cif_operations("x,y,z")
          + "loop_ _MAGNETIC_SPACE_GROUP_SYMOP_OPERATION_XYZ x,y,z,+1 x+1/2,y+1/2,z+1/2,-1",
      ),
      cif_block("average", alloy_cell),
      "_space_group_ssg_name 'P2(00g)0' {modulated} -x1,-x2,x3,x4\n",
      "loop_ _space_group_symop_operation_xyz x,y,z -x,-y,z\n",
      site_tags + alloy_sites,
      cif_block("moments", alloy_cell),
      "_symmetry_space_group_name_H-M 'P 1'\n",
      "loop_ _symmetry_equiv_pos_site_id _symmetry_equiv_pos_as_xyz 1 'x, y, z'\n",
      site_tags + alloy_sites,
      "loop_ _atom_site_moment_label _atom_site_moment_crystalaxis_z Li1 0.5\n",
    ]

    alloys = boxed("whole", "4 5 6", turned_atoms) + boxed("part", "4 5 6")
    write_file("known.jsonl", iron_lines() + alloys)
    write_file("runs.cif", blocks.join(""))
    expect run_command("known.jsonl runs.cif") == CommandResult {
      exit_code: 1,
      stdout: exact_match("runs.cif:average (Al2LiSi2)", "whole", 5)
        + exact_match("runs.cif:moments (AlLiSi)", "part", 3),
      stderr: """
        crystal-new: runs.cif:modulated: _space_group_ssg_name {only_special}
        crystal-new: runs.cif:superspace: _superspace_group_symop.operation_algebraic {only_special}
        crystal-new: runs.cif:spins: _MAGNETIC_SPACE_GROUP_SYMOP_OPERATION_XYZ {only_special}
        crystal-new: 2 matched, 0 nearly matched, 0 with no match found, 3 unreadable

        """,
    }
  })
}

const hydrogen_tags = site_tags + "_atom_site_attached_hydrogens\n"
const dry_sites = "Li1 0 0 0 0\nAl1 0.4 0.3 0.2 ?\nSi1 0.2 0.6 0.55 .\n"

fn brucite_block() -> Text {
  cif_block("brucite", "3.147 3.147 4.769 90 90 120")
    + cif_operations("x,y,z -x,-y,-z")
    + hydrogen_tags
    + "Mg1 0 0 0 0\nO1 0.3333 0.6667 0.22 1\n"
}

const dioxide_line =
  `{"id":"dioxide","cell":[[3.147,0,0],[-1.5735,2.725382,0],[0,0,4.769]],"atoms":[["Mg",0,0,0],`
    + `["O",0.3333,0.6667,0.22],["O",0.6667,0.3333,0.78]]}`

test "a reference with attached hydrogens is set aside, with H among its elements" with scenarios {
  with_tool(() => {
    hydroxide = dioxide_line
      .replace("dioxide", "hydroxide")
      .replace("0.78]", `0.78],["H",0.3333,0.6667,0.42],["H",0.6667,0.3333,0.58]`)
    dry = cif_block("dry", alloy_cell) + hydrogen_tags + dry_sites
    write_file("known.cif", brucite_block() + dry)
    write_file("runs.jsonl", "{dioxide_line}\n{hydroxide}\n{boxed("alloy", "4 5 6")}")
    expect run_command("known.cif runs.jsonl") == CommandResult {
      stdout: """
        dioxide (MgO2): no match found (no reference has this composition)
        hydroxide (H2MgO2): no match found (no reference has this composition)
          not compared with known.cif:brucite: it is disordered
        {exact_match("alloy (AlLiSi)", "known.cif:dry", 3)}
        """,
      stderr: """
        crystal-new: disordered references set aside: 1
        crystal-new: 1 matched, 0 nearly matched, 2 with no match found

        """,
    }
  })
}

test "a prediction with attached hydrogens, or a word for their number, is unreadable"
    with scenarios {
  with_tool(() => {
    worded = cif_block("worded", alloy_cell) + hydrogen_tags + dry_sites.replace("?", "two")
    dry = cif_block("dry", alloy_cell) + hydrogen_tags + dry_sites
    write_file("known.jsonl", "{dioxide_line}\n{boxed("alloy", "4 5 6")}")
    write_file("runs.cif", brucite_block() + worded + dry)
    expect run_command("known.jsonl runs.cif") == CommandResult {
      exit_code: 1,
      stdout: exact_match("runs.cif:dry (AlLiSi)", "alloy", 3),
      stderr: """
        crystal-new: runs.cif:brucite: it is disordered: a site has attached hydrogens with no positions
        crystal-new: runs.cif:worded: _atom_site_attached_hydrogens: "two" isn't a number
        crystal-new: 1 matched, 0 nearly matched, 0 with no match found, 2 unreadable

        """,
    }
  })
}
