// These tests run the real main on a simulated machine, for its options and its report. Those of
// each other subject have a file in end_to_end/.
import server/scenarios { CommandResult, run_command, write_file }
import ./end_to_end/helpers {
  alloy_atoms, boxed, alloy_cell, alloy_sites, brick, brick_line, brick_sites, cif_block,
  cif_operations, exact_match, site_tags,
}

pub const example_known: [u8] = embed "../examples/known.jsonl"
pub const example_predicted: [u8] = embed "../examples/predicted.jsonl"

// The machine starts with no files.
pub fn with_tool(scene: fn()) { scenarios.run(main, autostart: false, scene) }

// The machine starts with README.md's known.jsonl and predicted.jsonl.
pub fn with_examples(scene: fn()) {
  with_tool(() => {
    write_file("known.jsonl", example_known)
    write_file("predicted.jsonl", example_predicted)
    scene()
  })
}

// The line of the report that starts with this name.
fn verdict_line(arguments: Str, name: Str) -> Text {
  report = run_command("known.jsonl predicted.jsonl {arguments}").stdout
  "{report.lines().first_where(line => line.starts_with(name)) else "none"}"
}

test "the examples give a match, a near match and two with none" with scenarios {
  with_examples(() => {
    expect run_command("known.jsonl predicted.jsonl") == CommandResult {
      stdout: """
        run-1 (ClNa): match
          match with rock salt: atoms within 0.011 Å, strain 0.89%
            axes (a, b, c) -> (a-b+c, -a+b+c, -a-b+c), shift (-0.1000, 0.0000, 0.4980), 8 pairs
        run-2 (BaO3Ti): near match
          near match with cubic perovskite: atoms within 0.140 Å, strain 5.00%
            axes (a, b, c) -> (a, b, c), shift (0.0000, 0.0000, 0.0050), 5 pairs
        run-3 (Cu): no match found (compared with 1 reference)
        run-4 (ClCs): no match found (no reference has this composition)

        """,
      stderr: "crystal-new: 1 matched, 1 nearly matched, 2 with no match found\n",
    }
  })
}

test "options move the lines between verdicts" with scenarios {
  with_examples(() => {
    expect verdict_line("--tolerance 0.15 --strain 5", "run-2") == "run-2 (BaO3Ti): match"
    expect verdict_line("--tolerance 0.15", "run-2") == "run-2 (BaO3Ti): near match"
    expect verdict_line("--strain 5", "run-2") == "run-2 (BaO3Ti): near match"
    expect verdict_line("--near 1", "run-2")
      == "run-2 (BaO3Ti): no match found (compared with 1 reference)"
    expect verdict_line("--strain 0.1", "run-1")
      == "run-1 (ClNa): no match found (no reference of this composition is close in volume per atom)"
    expect verdict_line("--pairs", "      Ti") == "      Ti 1 -> 1"
    expect run_command("known.jsonl predicted.jsonl --tolerance 0").exit_code == 2
    expect run_command("known.jsonl").exit_code == 2
  })
}

test "a name can't forge a line of the report" with scenarios {
  with_examples(() => {
    write_file("odd.jsonl", example_predicted.replace("run-4", `x\nrun-5`))
    expect run_command("known.jsonl odd.jsonl").stdout.contains("x\u{FFFD}run-5 (ClCs)")
  })
}

test "--json gives a line for each prediction" with scenarios {
  with_examples(() => {
    report = run_command("known.jsonl predicted.jsonl --json").stdout
    lines = report.lines()
    expect lines.size == 4 and lines[0].contains(`"verdict":"match"`)
    expect lines[1].contains(`"reference":"cubic perovskite","verdict":"near match"`)
    expect lines[2]
      == `{"id":"run-3","formula":"Cu","verdict":"no match found","same_composition":1,"compared":1,"search_complete":true,"findings":[],"disordered":[]}`
  })
}

test "a prediction with a split site is disordered, and one that's only rounded isn't"
    with scenarios {
  with_tool(() => {
    mirrored = cif_operations("x,y,z x,y,-z") + site_tags
    write_file("known.jsonl", brick_line("CsCl"))
    write_file(
      "runs.cif",
      cif_block("split", brick)
        + mirrored
        + "Cs1 0 0 0.02\nCl1 0.5 0.5 0.5\n"
        + cif_block("rounded", brick)
        + mirrored
        + "Cs1 0 0 0\nCl1 0.5 0.5 0.49\n",
    )
    expect run_command("known.jsonl runs.cif") == CommandResult {
      exit_code: 1,
      stdout: exact_match("runs.cif:rounded (ClCs)", "CsCl", 2),
      stderr: """
        crystal-new: runs.cif:split: it is disordered: two atoms are within 0.5 Å
        crystal-new: 1 matched, 0 nearly matched, 0 with no match found, 1 unreadable

        """,
    }
  })
}

test "a reference that names a space group but has no operations stops the screening"
    with scenarios {
  with_tool(() => {
    write_file("known/cscl.jsonl", brick_line("CsCl"))
    write_file(
      "known/salt.cif",
      cif_block("NaCl", "5.64 5.64 5.64 90 90 90")
        + "_symmetry_space_group_name_H-M 'F m -3 m'\n"
        + site_tags
        + "Na1 0 0 0\nCl1 0.5 0.5 0.5\n",
    )
    write_file("run.jsonl", brick_line("run"))
    expect run_command("known run.jsonl") == CommandResult {
      exit_code: 2,
      stderr: """
        crystal-new: known/salt.cif:NaCl: the space group is "F m -3 m", but its operations aren't listed
        crystal-new: nothing was screened, because the reference collection can't all be read

        """,
    }
  })
}

fn ordered_line() -> Text {
  atoms = `["Cs",0,0,0],["Rb",0.5,0,0],["Cl",0.25,0.5,0.5],["Cl",0.75,0.5,0.5]`
  boxed("ordered", "8.06 4.03 4.03", atoms)
}

const cube = "4.03 4.03 4.03 90 90 90"

test "disordered references are set aside, and named by predictions with their elements"
    with scenarios {
  with_tool(() => {
    occupied = site_tags + "_atom_site_occupancy\n"
    blocks = [
      cif_block("vacant", brick) + occupied + "Cs1 0 0 0 0.98\nCl1 0.5 0.5 0.5 .\n",
      cif_block("plain", brick) + occupied + "Cs1 0 0 0 ?\nCl1 0.5 0.5 0.5 1\n",
      cif_block("mixed", cube) + occupied + "Cs1 0 0 0 0.5\nRb1 0 0 0 0.5\nCl1 0.5 0.5 0.5 1\n",
      cif_block("crammed", brick) + site_tags + brick_sites + "Cl2 0.5 0.5 0.55\n",
    ]

    rubidium = boxed("rubidium", "3.94 3.94 3.94", `["Rb",0,0,0],["Cl",0.5,0.5,0.5]`)
    write_file("known.cif", blocks.join(""))
    write_file("runs.jsonl", brick_line("run") + ordered_line() + rubidium)
    expect run_command("known.cif runs.jsonl") == CommandResult {
      stdout: """
        run (ClCs): match
          match with known.cif:plain: atoms within 0.000 Å, strain 0.00%
            axes (a, b, c) -> (a, b, c), shift (0.0000, 0.0000, 0.0000), 2 pairs
          not compared with known.cif:vacant: it is disordered
          not compared with known.cif:crammed: it is disordered
        ordered (Cl2CsRb): no match found (no reference has this composition)
          not compared with known.cif:mixed: it is disordered
        rubidium (ClRb): no match found (no reference has this composition)

        """,
      stderr: """
        crystal-new: disordered references set aside: 3
        crystal-new: 1 matched, 0 nearly matched, 2 with no match found

        """,
    }
  })
}

test "screening goes on with only disordered references, and --json lists them" with scenarios {
  with_tool(() => {
    write_file(
      "known.cif",
      cif_block("mixed", cube) + site_tags + "Cs1 0 0 0\nRb1 0 0 0\nCl1 0.5 0.5 0.5\n",
    )
    write_file("runs.jsonl", ordered_line() + brick_line("run"))
    result = run_command("known.cif runs.jsonl --json")
    expect result.exit_code == 0 and result.stderr.contains("set aside: 1\n")
    expect result.stdout.lines() == [
      `{"id":"ordered","formula":"Cl2CsRb","verdict":"no match found","same_composition":0,"compared":0,"search_complete":true,"findings":[],"disordered":["known.cif:mixed"]}`,
      `{"id":"run","formula":"ClCs","verdict":"no match found","same_composition":0,"compared":0,"search_complete":true,"findings":[],"disordered":[]}`,
    ]
  })
}

// The alloy's atoms, and their copies by "-x,-y,z".
const turned_atoms = alloy_atoms + `,["Al",-0.4,-0.3,0.2],["Si",-0.2,-0.6,0.55]`

test "operations under a dotted tag are read" with scenarios {
  with_tool(() => {
    blocks = [
      cif_block("newer", alloy_cell),
      "loop_\n_space_group_symop.operation_xyz\nx,y,z\n-x,-y,z\n",
      site_tags + alloy_sites,
      cif_block("older", alloy_cell),
      "_space_group.name_H-M_alt 'P 1 1 2'\n",
      "loop_\n_symmetry_equiv.pos_as_xyz\nx,y,z\n-x,-y,z\n",
      site_tags + alloy_sites.replace("Li", "Na"),
    ]

    runs = [
      boxed("whole", "4 5 6", turned_atoms),
      boxed("named", "4 5 6", turned_atoms.replace("Li", "Na")),
      boxed("part", "4 5 6"),
    ]

    write_file("known.cif", blocks.join(""))
    write_file("runs.jsonl", runs.join(""))
    expect run_command("known.cif runs.jsonl") == CommandResult {
      stdout: exact_match("whole (Al2LiSi2)", "known.cif:newer", 5)
        + exact_match("named (Al2NaSi2)", "known.cif:older", 5)
        + "part (AlLiSi): no match found (no reference has this composition)\n",
      stderr: "crystal-new: 2 matched, 0 nearly matched, 1 with no match found\n",
    }
  })
}

// A block for bcc iron, which is simple cubic if its symmetry is lost.
fn iron_block(name: Str, symmetry: Str) -> Text {
  "{cif_block(name, "2.87 2.87 2.87 90 90 90")}{symmetry}\n{site_tags}Fe1 0 0 0\n"
}

fn iron_lines() -> Text {
  boxed("bcc", "2.87 2.87 2.87", `["Fe",0,0,0],["Fe",0.5,0.5,0.5]`)
    + boxed("simple", "2.87 2.87 2.87", `["Fe",0,0,0]`)
}

const only_special = "gives magnetic or modulated symmetry, but no ordinary operations are listed"

test "a reference with only magnetic symmetry stops the screening" with scenarios {
  with_tool(() => {
    symmetry = """
      _space_group_magn.name_BNS "I -1"
      _space_group_magn.number_BNS 2.4
      loop_ _space_group_symop_magn_operation.xyz x,y,z,+1 -x,-y,-z,+1
      loop_ _space_group_symop_magn_centering.xyz x,y,z,+1 x+1/2,y+1/2,z+1/2,+1
      """

    write_file("known.cif", iron_block("iron", symmetry))
    write_file("runs.jsonl", iron_lines())
    expect run_command("known.cif runs.jsonl") == CommandResult {
      exit_code: 2,
      stderr: """
        crystal-new: known.cif:iron: _space_group_magn.name_BNS {only_special}
        crystal-new: nothing was screened, because the reference collection can't all be read

        """,
    }
  })
}

test "a magnetic or modulated prediction is read only by ordinary operations" with scenarios {
  with_tool(() => {
    modulated = "loop_ _space_group_symop_ssg_operation_algebraic x1,x2,x3,x4"
    centered = "x1+1/2,x2+1/2,x3+1/2,x4"
    blocks = [
      iron_block("modulated", "_space_group_ssg_name 'I-1(abg)0' {modulated} {centered}"),
      iron_block(
        "superspace",
        "loop_ _superspace_group_symop.operation_algebraic x1,x2,x3,x4 {centered}",
      ),
      iron_block(
        "spins",
        cif_operations("x,y,z")
          + "loop_ _MAGNETIC_SPACE_GROUP_SYMOP_OPERATION_XYZ x,y,z,+1 x+1/2,y+1/2,z+1/2,-1",
      ),
      cif_block("average", alloy_cell),
      "_space_group_ssg_name 'P2(00g)0' {modulated} -x1,-x2,x3,x4\n",
      "loop_ _space_group_symop_operation_xyz x,y,z -x,-y,z\n",
      site_tags + alloy_sites,
      cif_block("moments", alloy_cell),
      "_symmetry_space_group_name_H-M 'P 1'\n",
      "loop_ _symmetry_equiv_pos_site_id _symmetry_equiv_pos_as_xyz 1 'x, y, z'\n",
      site_tags + alloy_sites,
      "loop_ _atom_site_moment_label _atom_site_moment_crystalaxis_z Li1 0.5\n",
    ]

    alloys = boxed("whole", "4 5 6", turned_atoms) + boxed("part", "4 5 6")
    write_file("known.jsonl", iron_lines() + alloys)
    write_file("runs.cif", blocks.join(""))
    expect run_command("known.jsonl runs.cif") == CommandResult {
      exit_code: 1,
      stdout: exact_match("runs.cif:average (Al2LiSi2)", "whole", 5)
        + exact_match("runs.cif:moments (AlLiSi)", "part", 3),
      stderr: """
        crystal-new: runs.cif:modulated: _space_group_ssg_name {only_special}
        crystal-new: runs.cif:superspace: _superspace_group_symop.operation_algebraic {only_special}
        crystal-new: runs.cif:spins: _MAGNETIC_SPACE_GROUP_SYMOP_OPERATION_XYZ {only_special}
        crystal-new: 2 matched, 0 nearly matched, 0 with no match found, 3 unreadable

        """,
    }
  })
}

const hydrogen_tags = site_tags + "_atom_site_attached_hydrogens\n"
const dry_sites = "Li1 0 0 0 0\nAl1 0.4 0.3 0.2 ?\nSi1 0.2 0.6 0.55 .\n"

fn brucite_block() -> Text {
  cif_block("brucite", "3.147 3.147 4.769 90 90 120")
    + cif_operations("x,y,z -x,-y,-z")
    + hydrogen_tags
    + "Mg1 0 0 0 0\nO1 0.3333 0.6667 0.22 1\n"
}

const dioxide_line =
  `{"id":"dioxide","cell":[[3.147,0,0],[-1.5735,2.725382,0],[0,0,4.769]],"atoms":[["Mg",0,0,0],`
    + `["O",0.3333,0.6667,0.22],["O",0.6667,0.3333,0.78]]}`

test "a reference with attached hydrogens is set aside, with H among its elements" with scenarios {
  with_tool(() => {
    hydroxide = dioxide_line
      .replace("dioxide", "hydroxide")
      .replace("0.78]", `0.78],["H",0.3333,0.6667,0.42],["H",0.6667,0.3333,0.58]`)
    dry = cif_block("dry", alloy_cell) + hydrogen_tags + dry_sites
    write_file("known.cif", brucite_block() + dry)
    write_file("runs.jsonl", "{dioxide_line}\n{hydroxide}\n{boxed("alloy", "4 5 6")}")
    expect run_command("known.cif runs.jsonl") == CommandResult {
      stdout: """
        dioxide (MgO2): no match found (no reference has this composition)
        hydroxide (H2MgO2): no match found (no reference has this composition)
          not compared with known.cif:brucite: it is disordered
        {exact_match("alloy (AlLiSi)", "known.cif:dry", 3)}
        """,
      stderr: """
        crystal-new: disordered references set aside: 1
        crystal-new: 1 matched, 0 nearly matched, 2 with no match found

        """,
    }
  })
}

test "a prediction with attached hydrogens, or a word for their number, is unreadable"
    with scenarios {
  with_tool(() => {
    worded = cif_block("worded", alloy_cell) + hydrogen_tags + dry_sites.replace("?", "two")
    dry = cif_block("dry", alloy_cell) + hydrogen_tags + dry_sites
    write_file("known.jsonl", "{dioxide_line}\n{boxed("alloy", "4 5 6")}")
    write_file("runs.cif", brucite_block() + worded + dry)
    expect run_command("known.jsonl runs.cif") == CommandResult {
      exit_code: 1,
      stdout: exact_match("runs.cif:dry (AlLiSi)", "alloy", 3),
      stderr: """
        crystal-new: runs.cif:brucite: it is disordered: a site has attached hydrogens with no positions
        crystal-new: runs.cif:worded: _atom_site_attached_hydrogens: "two" isn't a number
        crystal-new: 1 matched, 0 nearly matched, 0 with no match found, 2 unreadable

        """,
    }
  })
}
