// These tests run the real main on a simulated machine.
import server/scenarios { CommandResult, main_host, run_command, write_file }

const known: [u8] = embed "../examples/known.jsonl"
const predicted: [u8] = embed "../examples/predicted.jsonl"

// The machine starts with no files.
fn with_tool(scene: fn()) { scenarios.run(main, autostart: false, scene) }

// The machine starts with README.md's known.jsonl and predicted.jsonl.
fn with_examples(scene: fn()) {
  with_tool(() => {
    write_file("known.jsonl", known)
    write_file("predicted.jsonl", predicted)
    scene()
  })
}

// A crystal with no symmetry, which fits a box of "4 5 6".
const alloy_atoms = `["Li",0,0,0],["Al",0.4,0.3,0.2],["Si",0.2,0.6,0.55]`

// A line of JSON for a crystal in a box, whose edges are given as in "4 5 6".
fn boxed(name: Str, edges: Str, atoms: Str = alloy_atoms) -> Text {
  [a, b, c] = edges.words().list() else panic("a box has three edges")
  "\{\"id\":\"{name}\",\"cell\":[[{a},0,0],[0,{b},0],[0,0,{c}]],\"atoms\":[{atoms}]}\n"
}

fn caesium_chloride(name: Str, edges: Str = "4.12 4.12 4.12") -> Text {
  boxed(name, edges, `["Cs",0,0,0],["Cl",0.5,0.5,0.5]`)
}

// The entry for a prediction that's written just as its reference is.
fn exact_match(heading: Str, reference: Str, pairs: Int) -> Text {
  """
    {heading}: match
      match with {reference}: atoms within 0.000 Å, strain 0.00%
        axes (a, b, c) -> (a, b, c), shift (0.0000, 0.0000, 0.0000), {pairs} pairs

    """
}

// Screens these lines of JSON, which all have to be readable.
fn report_on(references: [Text], runs: [Text], options: Str = "") -> Text {
  write_file("known.jsonl", references.join(""))
  write_file("runs.jsonl", runs.join(""))
  result = run_command("known.jsonl runs.jsonl {options}")
  expect result.exit_code == 0
  result.stdout
}

// The line of the report that starts with this name.
fn verdict_line(arguments: Str, name: Str) -> Text {
  report = run_command("known.jsonl predicted.jsonl {arguments}").stdout
  "{report.lines().first_where(line => line.starts_with(name)) else "none"}"
}

test "the examples give a match, a near match and two with none" with scenarios {
  with_examples(() => {
    expect run_command("known.jsonl predicted.jsonl") == CommandResult {
      stdout: """
        run-1 (ClNa): match
          match with rock salt: atoms within 0.011 Å, strain 0.89%
            axes (a, b, c) -> (a-b+c, -a+b+c, -a-b+c), shift (-0.1000, 0.0000, 0.4980), 8 pairs
        run-2 (BaO3Ti): near match
          near match with cubic perovskite: atoms within 0.140 Å, strain 5.00%
            axes (a, b, c) -> (a, b, c), shift (0.0000, 0.0000, 0.0050), 5 pairs
        run-3 (Cu): no match found (compared with 1 reference)
        run-4 (ClCs): no match found (no reference has this composition)

        """,
      stderr: "crystal-new: 1 matched, 1 nearly matched, 2 with no match found\n",
    }
  })
}

test "options move the lines between verdicts" with scenarios {
  with_examples(() => {
    expect verdict_line("--tolerance 0.15 --strain 5", "run-2") == "run-2 (BaO3Ti): match"
    expect verdict_line("--tolerance 0.15", "run-2") == "run-2 (BaO3Ti): near match"
    expect verdict_line("--strain 5", "run-2") == "run-2 (BaO3Ti): near match"
    expect verdict_line("--near 1", "run-2")
      == "run-2 (BaO3Ti): no match found (compared with 1 reference)"
    expect verdict_line("--strain 0.1", "run-1")
      == "run-1 (ClNa): no match found (no reference of this composition is close in volume per atom)"
    expect verdict_line("--pairs", "      Ti") == "      Ti 1 -> 1"
    expect run_command("known.jsonl predicted.jsonl --tolerance 0").exit_code == 2
    expect run_command("known.jsonl").exit_code == 2
  })
}

test "a prediction that can't be read is reported, and the rest are screened" with scenarios {
  with_examples(() => {
    write_file("mixed.jsonl", concat(["\n", predicted.replace(`"Cs"`, `"Xx"`)]))
    result = run_command("known.jsonl mixed.jsonl missing.jsonl")
    expect result.exit_code == 1
      and result.stdout.contains("run-3")
      and not result.stdout.contains("run-4")
    expect result.stderr == """
      crystal-new: mixed.jsonl:5: "Xx" isn't an element
      crystal-new: missing.jsonl: no such file or folder
      crystal-new: 1 matched, 1 nearly matched, 1 with no match found, 2 unreadable

      """
  })
}

test "nothing is called new against a damaged or empty collection" with scenarios {
  with_examples(() => {
    write_file("bad.jsonl", each(known[..known.size - 9], "".bytes))
    result = run_command("bad.jsonl predicted.jsonl")
    expect result.exit_code == 2 and result.stdout == ""
    expect result.stderr.contains("nothing was screened")
  })
}

test "a name can't forge a line of the report" with scenarios {
  with_examples(() => {
    write_file("odd.jsonl", predicted.replace("run-4", `x\nrun-5`))
    expect run_command("known.jsonl odd.jsonl").stdout.contains("x\u{FFFD}run-5 (ClCs)")
  })
}

test "a search that was cut short says so, in its entry and in the summary" with scenarios {
  with_tool(() => {
    needle = boxed("needle", "2 2 2000", `["C",0,0,0],["O",0,0,0.1]`)
    write_file("one.jsonl", needle)
    write_file("other.jsonl", needle.replace("0.1", "0.2"))
    expect run_command("one.jsonl other.jsonl") == CommandResult {
      stdout: """
        needle (CO): no match found (compared with 1 reference)
          the search was cut short: some cells fit together in too many ways to try

        """,
      stderr: "crystal-new: 0 matched, 0 nearly matched, 1 with no match found, 1 cut short\n",
    }
  })
}

test "--json gives a line for each prediction" with scenarios {
  with_examples(() => {
    report = run_command("known.jsonl predicted.jsonl --json").stdout
    lines = report.lines()
    expect lines.size == 4 and lines[0].contains(`"verdict":"match"`)
    expect lines[1].contains(`"reference":"cubic perovskite","verdict":"near match"`)
    expect lines[2]
      == `{"id":"run-3","formula":"Cu","verdict":"no match found","same_composition":1,"compared":1,"search_complete":true,"findings":[],"disordered":[]}`
  })
}

const copper = "fcc\n3.63\n0 .5 .5\n.5 0 .5\n.5 .5 0\nCu\n1\nDirect\n0.3 0.1 0.2\n"

test "a folder may mix formats, and what isn't a structure is reported" with scenarios {
  with_examples(() => {
    write_file("runs/CONTCAR", copper)
    write_file("runs/more", predicted)
    write_file("runs/.hidden", "skipped")
    write_file("runs/quartz.txt", "data_quartz\n_cell_length_a 4.9 4.9\n")
    write_file("runs/deeper/POSCAR", copper)
    result = run_command("known.jsonl runs/")
    expect result.exit_code == 1 and result.stdout.starts_with("runs/CONTCAR (Cu): match\n")
    expect result.stderr.contains("deeper")
      and result.stderr.contains("runs/quartz.txt: read as a POSCAR: line 2")
    expect result.stderr.ends_with(
      "2 matched, 1 nearly matched, 2 with no match found, 2 unreadable\n"
    )
  })
}

test "the collection may be a folder" with scenarios {
  with_examples(() => {
    write_file("known/copper.vasp", copper)
    expect run_command("known known.jsonl").stdout.contains("  match with known/copper.vasp: ")
  })
}

test "a folder or a file that's denied is reported" with scenarios {
  with_examples(() => {
    write_file("runs/CONTCAR", copper)
    denied = each("runs", "runs/CONTCAR")
    main_host().edit_disk(disk => { disk.denied = [denied] })
    as_prediction = run_command("known.jsonl runs")
    expect as_prediction.exit_code == 1 and as_prediction.stderr.ends_with(", 1 unreadable\n")
    as_collection = run_command("runs predicted.jsonl")
    expect as_collection.exit_code == 2 and as_collection.stdout == ""
    expect as_collection.stderr.contains("can't all be read")
  })
}

// Standard error can fail too, so only the exit code is sure to say that something is missing.
test "a failed read or write never makes a known crystal new, or goes unsaid" with scenarios {
  with_tool(() => {
    for name in ["known/a", "runs/a", "runs/b"] { write_file(name, copper) }
    write_file("known/b", copper.replace("Cu", "Ag"))
    (first, second) = (run_command("known runs/a").stdout, run_command("known runs/b").stdout)
    result = simulate(except: [:crash, :power_loss], () => run_command("known runs"))
    match result.exit_code {
      0 => expect result.stdout == first + second
      1 => expect result.stdout == first or result.stdout == second or result.stdout == ""
      2 => expect result.stdout == ""
      else => {
        // A flush can fail after the whole report has got through.
        expect result.exit_code == 3
        expect (first + second).starts_with(result.stdout) or second.starts_with(result.stdout)
      }
    }
  })
}

test "an empty file in the collection's folder stops the screening" with scenarios {
  with_tool(() => {
    write_file("known/halides.jsonl", caesium_chloride("CsCl"))
    write_file("known/oxides.jsonl", "")
    write_file("run.jsonl", caesium_chloride("CsCl"))
    expect run_command("known run.jsonl") == CommandResult {
      exit_code: 2,
      stderr: """
        crystal-new: known/oxides.jsonl: the file is empty, or has only blank lines
        crystal-new: nothing was screened, because the reference collection can't all be read

        """,
    }
  })
}

test "an empty file or folder of predictions is unreadable, and the rest are screened"
    with scenarios {
  with_tool(() => {
    write_file("known.jsonl", caesium_chloride("CsCl"))
    write_file("blank.jsonl", "\n  \n")
    write_file("runs/.keep", "")
    write_file("run.jsonl", caesium_chloride("run"))
    expect run_command("known.jsonl blank.jsonl runs run.jsonl") == CommandResult {
      exit_code: 1,
      stdout: exact_match("run (ClCs)", "CsCl", 2),
      stderr: """
        crystal-new: blank.jsonl: the file is empty, or has only blank lines
        crystal-new: runs: the folder is empty, or has only hidden files
        crystal-new: 1 matched, 0 nearly matched, 0 with no match found, 2 unreadable

        """,
    }
  })
}

test "a trajectory is refused, and a CONTCAR with all its velocities is read" with scenarios {
  with_tool(() => {
    first = "CsCl\n1\n4.12 0 0\n0 4.12 0\n0 0 4.12\nCs Cl\n1 1\nDirect\n0 0 0\n0.5 0.5 0.5\n"
    lattice =
      "Lattice velocities and vectors\n1\n0 0 0\n0 0 0\n0 0 0\n4.12 0 0\n0 4.12 0\n0 0 4.12\n"
    velocities = "\n0.1E-02 0 0\n0 0.2E-02 0\n"
    predictor = "\n1\n2.0\n0.1E+01 0.0 0.0 0.0\n0 0 0\n0.5 0.5 0.5\n" + "0 0 0\n".repeat(4)
    write_file("known.jsonl", caesium_chloride("CsCl"))
    write_file("headed.vasp", first + "Direct\n0 0 0\n0.5 0.5 0.3\nDirect\n0 0 0\n0.5 0.5 0.1\n")
    write_file("spaced.vasp", first + "\n0 0 0\n0.5 0.5 0.3\n\n0 0 0\n0.5 0.5 0.1\n")
    write_file("CONTCAR", first + lattice + velocities + predictor)
    reason = "there is more than one block of velocities or positions after the atoms"
    expect run_command("known.jsonl headed.vasp spaced.vasp CONTCAR") == CommandResult {
      exit_code: 1,
      stdout: exact_match("CONTCAR (ClCs)", "CsCl", 2),
      stderr: """
        crystal-new: headed.vasp: read as a POSCAR: line 15: {reason}
        crystal-new: spaced.vasp: read as a POSCAR: line 15: {reason}
        crystal-new: 1 matched, 0 nearly matched, 0 with no match found, 2 unreadable

        """,
    }
  })
}

test "references that share a name are each listed" with scenarios {
  with_tool(() => {
    lines = caesium_chloride("CsCl", "4.2 4.2 4.2") + caesium_chloride("CsCl")
    write_file("known.jsonl", lines.trim_end())  // The last line needn't end.
    write_file("run.jsonl", caesium_chloride("run"))
    expect run_command("known.jsonl run.jsonl").stdout
      == exact_match("run (ClCs)", "CsCl", 2)
        + "  match with CsCl: atoms within 0.000 Å, strain 1.94%\n"
        + "    axes (a, b, c) -> (a, b, c), shift (0.0000, 0.0000, 0.0000), 2 pairs\n"
  })
}

// The prediction is too distorted to be divided, so the reference has to be doubled.
test "--max-repeat bounds the search" with scenarios {
  with_tool(() => {
    reference =
      boxed("known", "7.5 3.1 3.7", `["Cu",-0.0719,0,0],["Cu",0.2663,0,0],["Cu",0.6889,0,0]`)
    atoms = `["Cu",-0.0497,0,0],["Cu",0.1243,0,0],["Cu",0.3307,0,0],["Cu",0.4787,0,0],`
      + `["Cu",0.6229,0,0],["Cu",0.8271,0,0]`
    run = boxed("run", "15.0 3.1 3.7", atoms)
    expect report_on([reference], [run], "--max-repeat 1")
      == "run (Cu): no match found (compared with 1 reference)\n"
    expect report_on([reference], [run], each("--max-repeat 2", ""))
      .starts_with("run (Cu): near match\n")
  })
}

// Its hydrogen atoms are 1 Å apart along a chain.
fn hydride(name: Str, lanthanum: F64) -> Text {
  hydrogen =
    `["H",0,0.3,0.4],["H",0.25,0.3,0.4],["H",0.5,0.3,0.4],["H",0.75,0.3,0.4],` + `["H",0.3,0.7,0.2]`
  boxed(name, "4 4.6 5.3", "[\"La\",{lanthanum},0,0],{hydrogen}")
}

test "a hydride whose metal has moved is found, however it's written" with scenarios {
  with_tool(() => {
    atoms = `["H",0.4,0.9,0.5],["H",0.85,0.5,0.7],["H",0.6,0.5,0.7],["H",0.35,0.5,0.7],`
      + `["H",0.1,0.5,0.7],["La",0.24,0.2,0.3]`
    rewritten = boxed("rewritten", "4 4.6 5.3", atoms)
    write_file("known.jsonl", hydride("known", 0.0))
    write_file("runs.jsonl", hydride("moved", 0.14) + rewritten + hydride("too far", 0.16))
    expect run_command("known.jsonl runs.jsonl") == CommandResult {
      stdout: """
        moved (H5La): near match
          near match with known: atoms within 0.280 Å, strain 0.00%
            axes (a, b, c) -> (a, b, c), shift (-0.0700, 0.0000, 0.0000), 6 pairs
        rewritten (H5La): near match
          near match with known: atoms within 0.280 Å, strain 0.00%
            axes (a, b, c) -> (a, b, c), shift (-0.1700, -0.2000, -0.3000), 6 pairs
        too far (H5La): no match found (compared with 1 reference)

        """,
      stderr: "crystal-new: 0 matched, 2 nearly matched, 1 with no match found\n",
    }
  })
}

test "a hydride whose metal has moved matches at a looser tolerance" with scenarios {
  with_tool(() => {
    expect report_on([hydride("known", 0.0)], [hydride("moved", 0.14)], "--tolerance 0.3") == """
      moved (H5La): match
        match with known: atoms within 0.280 Å, strain 0.00%
          axes (a, b, c) -> (a, b, c), shift (-0.0700, 0.0000, 0.0000), 6 pairs

      """
  })
}

// The start of a data block, with its three lengths and then its three angles.
fn cif_block(name: Str, cell: Str) -> Text {
  tags = ["length_a", "length_b", "length_c", "angle_alpha", "angle_beta", "angle_gamma"]
  values = cell.words().list()
  "data_{name}\n" + List.filled_by(6, at => "_cell_{tags[at]} {values[at]}\n").join("")
}

fn cif_operations(operations: Str) -> Text {
  "loop_\n_symmetry_equiv_pos_as_xyz\n{operations.replace(" ", "\n")}\n"
}

const site_tags =
  "loop_\n_atom_site_label\n_atom_site_fract_x\n_atom_site_fract_y\n_atom_site_fract_z\n"

const marcasite = """
  # From the collection
  data_global
  _publ_section_title
  ;
  Marcasite, refined again. Text may hold anything:
  data_not_a_block
  loop_ _cell_length_a 9
  ;
  _publ_contact_author_name 'the group's #2 lab'

  data_FeS2
  _symmetry_space_group_name_H-M 'P n n m'
  _cell_length_a 4.443(1)
  _cell_length_b 5.425(1)
  _cell_length_c 3.387(2)  # in angstroms
  _cell_angle_alpha 90
  _cell_angle_beta 90.
  _cell_angle_gamma 90.00
  loop_
  _space_group_symop_id
  _space_group_symop_operation_xyz
  1 'x, y, z'
  2 '-x, -y, z'
  3 '-x+1/2, y+1/2, -z+1/2'
  4 '-x, -y, -z'
  5 'x+1/2, -y+1/2, -z+1/2'
  6 'x, y, -z'
  7 'x+1/2, -y+1/2, z+1/2'
  8 '-x+1/2, y+1/2, z+1/2'
  loop_
  _atom_site_label
  _atom_site_type_symbol
  _atom_site_fract_x
  _atom_site_fract_y
  _atom_site_fract_z
  _atom_site_occupancy
  M1 Fe2+ 0 0 0 1.0
  X1 S1- 0.200(1) 0.378(1) 0 0.99(1)
  loop_
  _atom_site_aniso_label
  _atom_site_aniso_U_11
  M1 0.007
  X1 ?

  """

test "a CIF from a journal is a reference, named by its path and its block" with scenarios {
  with_tool(() => {
    write_file("known/marcasite.cif", marcasite)
    atoms = `["S",0.3,0.578,0.3],["S",0.9,0.822,0.3],["S",0.4,0.078,0.8],["S",0.8,0.322,0.8],`
      + `["Fe",0.1,0.2,0.3],["Fe",0.6,0.7,0.8]`
    write_file("run.jsonl", boxed("run", "4.443 5.425 3.387", atoms))
    expect run_command("known run.jsonl") == CommandResult {
      stdout: """
        run (FeS2): match
          match with known/marcasite.cif:FeS2: atoms within 0.000 Å, strain 0.00%
            axes (a, b, c) -> (a, b, c), shift (-0.1000, -0.2000, -0.3000), 6 pairs

        """,
      stderr: "crystal-new: 1 matched, 0 nearly matched, 0 with no match found\n",
    }
  })
}

test "a CIF in capitals with a rounded site matches its atoms in full" with scenarios {
  with_tool(() => {
    cell = "3.21 3.21 5.21 90 90 120"
    write_file(
      "known.cif",
      cif_block("magnesium", cell)
        + site_tags
        + "Mg1 0.333333 0.666667 0.25\nMg2 0.666667 0.333333 0.75\n",
    )
    text = "DATA_Mg\nLOOP_\n_ATOM_SITE_FRACT_Z\n_ATOM_SITE_LABEL\n_ATOM_SITE_FRACT_X\n"
      + "_ATOM_SITE_FRACT_Y\n.25 Mg1 .33 .67\n"
      + cif_block("", cell).trim_prefix("data_\n").upper_ascii()
      + cif_operations(
        "X,Y,Z X-Y,X,1/2+Z Y,X,-Z -X,-Y,-Z -Y,X-Y,Z X,X-Y,1/2-Z -X+Y,-X,1/2-Z -X+Y,Y,1/2-Z "
          + "-Y,-X,Z -X,-Y,1/2+Z X-Y,-Y,-Z Y,-X+Y,-Z -X,-X+Y,1/2+Z -X,-X+Y,-Z Y,-X+Y,1/2+Z X-Y,-Y,1/2+Z "
          + "-X+Y,-X,Z -Y,-X,1/2-Z X,Y,1/2-Z -X+Y,Y,Z X,X-Y,Z -Y,X-Y,1/2-Z X-Y,X,-Z Y,X,1/2+Z"
      )
    write_file("MG.CIF", text.replace("\n", "\r\n"))
    result = run_command("known.cif MG.CIF --tolerance 0.005")
    expect result.exit_code == 0 and result.stdout == """
      MG.CIF:Mg (Mg): match
        match with known.cif:magnesium: atoms within 0.000 Å, strain 0.00%
          axes (a, b, c) -> (a, b, c), shift (0.0000, 0.0000, 0.0000), 2 pairs

      """
  })
}

test "--pairs numbers a CIF's atoms by their first copy" with scenarios {
  with_tool(() => {
    cell = "4.1 5.2 6.3 81 85 77"
    write_file(
      "known.cif",
      cif_block("known", cell)
        + cif_operations("x,y,z -x,-y,-z")
        + site_tags
        + "Cu1 0 0 0\nCl1 0.21 0.27 0.13\nO1 0.12 -0.24 0.22\n",
    )
    write_file(
      "run.cif",
      cif_block("run", cell)
        + "_symmetry_space_group_name_H-M 'P 1'\n"
        + site_tags
        + "O1 -0.12 0.24 -0.22\nO2 0.12 -0.24 0.22\nCl1 -0.21 -0.27 -0.13\nCl2 0.21 0.27 0.13\n"
        + "Cu1 0 0 0\nCu2 1 0 0\n",
    )
    result = run_command("known.cif run.cif --pairs")
    expect result.exit_code == 0 and result.stdout == """
      run.cif:run (Cl2CuO2): match
        match with known.cif:known: atoms within 0.000 Å, strain 0.00%
          axes (a, b, c) -> (a, b, c), shift (0.0000, 0.0000, 0.0000), 5 pairs
            O 0+a+c -> 4+a+c
            O 1+a+b+c -> 3+a+b+c
            Cl 2+2a+b+c -> 2+2a+b+c
            Cl 3+a+c -> 1+a+c
            Cu 4+a+b+c -> 0+a+b+c

      """
  })
}

const brick = "3.9 4.1 4.4 90 90 90"

fn brick_line(name: Str) -> Text { caesium_chloride(name, "3.9 4.1 4.4") }

const brick_sites = "Cs1 0 0 0\nCl1 0.5 0.5 0.5\n"

test "a prediction with a split site is disordered, and one that's only rounded isn't"
    with scenarios {
  with_tool(() => {
    mirrored = cif_operations("x,y,z x,y,-z") + site_tags
    write_file("known.jsonl", brick_line("CsCl"))
    write_file(
      "runs.cif",
      cif_block("split", brick)
        + mirrored
        + "Cs1 0 0 0.02\nCl1 0.5 0.5 0.5\n"
        + cif_block("rounded", brick)
        + mirrored
        + "Cs1 0 0 0\nCl1 0.5 0.5 0.49\n",
    )
    expect run_command("known.jsonl runs.cif") == CommandResult {
      exit_code: 1,
      stdout: exact_match("runs.cif:rounded (ClCs)", "CsCl", 2),
      stderr: """
        crystal-new: runs.cif:split: it is disordered: two atoms are within 0.5 Å
        crystal-new: 1 matched, 0 nearly matched, 0 with no match found, 1 unreadable

        """,
    }
  })
}

test "each block that can't be read counts as one, and the others still read" with scenarios {
  with_tool(() => {
    blocks = [
      cif_block("label", brick) + site_tags + "Cs1 0 0 0\nOW1 0.5 0.5 0.5\n",
      cif_block("no_group", brick) + cif_operations("x,y,z -y,x,z") + site_tags + brick_sites,
      cif_block("short_loop", brick) + site_tags + "Cs1 0 0 0\nCl1 0.5 0.5\n",
      cif_block("no_angle", "3.9 4.1 4.4 90 90 ?") + site_tags + brick_sites,
      cif_block("heavy", "4.07 4.07 4.07 90 90 90")
        + cif_operations("x,y,z x+0.5,y+0.5,z")
        + site_tags
        + "Li1 0 0 0\nD1 0.5 0 0\n",
    ]

    write_file("known.jsonl", brick_line("CsCl"))
    write_file("runs.cif", blocks.join(""))
    write_file("paper.cif", "data_global\n_journal_year 1999\n")
    expect run_command("known.jsonl runs.cif paper.cif") == CommandResult {
      exit_code: 1,
      stdout: "runs.cif:heavy (HLi): no match found (no reference has this composition)\n",
      stderr: """
        crystal-new: runs.cif:label: "OW1" doesn't name an element
        crystal-new: runs.cif:no_group: the symmetry operations don't form a group
        crystal-new: runs.cif:short_loop: the loop of _atom_site_label is unfinished
        crystal-new: runs.cif:no_angle: a value of _cell_angle_gamma is missing
        crystal-new: paper.cif: the file has no data block with a crystal
        crystal-new: 0 matched, 0 nearly matched, 1 with no match found, 5 unreadable

        """,
    }
  })
}

test "a crystal that an endless text swallows, or that has no block, isn't passed over"
    with scenarios {
  with_tool(() => {
    crystal = cif_block("run", brick) + site_tags + brick_sites
    write_file("known.jsonl", brick_line("CsCl"))
    write_file("runs.cif", concat([
      crystal.trim_prefix("data_run"),
      crystal,
      "data_paper _author M",
      [0xFC],
      "ller _title\n;",
      crystal,
    ]))
    expect run_command("known.jsonl runs.cif") == CommandResult {
      exit_code: 1,
      stdout: exact_match("runs.cif:run (ClCs)", "CsCl", 2),
      stderr: """
        crystal-new: runs.cif: a crystal comes before the first data_ line
        crystal-new: runs.cif:paper: a text that starts with ";" never ends, and takes the rest of the file
        crystal-new: 1 matched, 0 nearly matched, 0 with no match found, 2 unreadable

        """,
    }
  })
}

test "a crystal between two titles that lack their closing semicolons isn't passed over"
    with scenarios {
  with_tool(() => {
    write_file("known.jsonl", boxed("known", "3 4 5", `["Cu",0,0,0]`))
    parts = [
      "data_journal\n_journal_name_full Acta Cryst\n",
      "data_paper1\n_publ_section_title\n;\nOn copper\n",
      cif_block("copper", "3 4 5 90 90 90") + site_tags + "Cu1 0 0 0\n",
      "data_paper2\n_publ_section_title\n;\nOn iron\n",
      cif_block("iron", "3 4 5 90 90 90") + site_tags + "Fe1 0 0 0\n",
    ]

    write_file("runs.cif", parts.join(""))
    expect run_command("known.jsonl runs.cif") == CommandResult {
      exit_code: 1,
      stdout: "runs.cif:iron (Fe): no match found (no reference has this composition)\n",
      stderr: """
        crystal-new: runs.cif:paper1: the value "On" has no tag, and a text with no closing ";" may have swallowed a crystal
        crystal-new: 0 matched, 0 nearly matched, 1 with no match found, 1 unreadable

        """,
    }

    as_collection = run_command("runs.cif known.jsonl")
    expect as_collection.exit_code == 2 and as_collection.stdout == ""
  })
}

test "a reference that names a space group but has no operations stops the screening"
    with scenarios {
  with_tool(() => {
    write_file("known/cscl.jsonl", brick_line("CsCl"))
    write_file(
      "known/salt.cif",
      cif_block("NaCl", "5.64 5.64 5.64 90 90 90")
        + "_symmetry_space_group_name_H-M 'F m -3 m'\n"
        + site_tags
        + "Na1 0 0 0\nCl1 0.5 0.5 0.5\n",
    )
    write_file("run.jsonl", brick_line("run"))
    expect run_command("known run.jsonl") == CommandResult {
      exit_code: 2,
      stderr: """
        crystal-new: known/salt.cif:NaCl: the space group is "F m -3 m", but its operations aren't listed
        crystal-new: nothing was screened, because the reference collection can't all be read

        """,
    }
  })
}

fn ordered_line() -> Text {
  atoms = `["Cs",0,0,0],["Rb",0.5,0,0],["Cl",0.25,0.5,0.5],["Cl",0.75,0.5,0.5]`
  boxed("ordered", "8.06 4.03 4.03", atoms)
}

const cube = "4.03 4.03 4.03 90 90 90"

test "disordered references are set aside, and named by predictions with their elements"
    with scenarios {
  with_tool(() => {
    occupied = site_tags + "_atom_site_occupancy\n"
    blocks = [
      cif_block("vacant", brick) + occupied + "Cs1 0 0 0 0.98\nCl1 0.5 0.5 0.5 .\n",
      cif_block("plain", brick) + occupied + "Cs1 0 0 0 ?\nCl1 0.5 0.5 0.5 1\n",
      cif_block("mixed", cube) + occupied + "Cs1 0 0 0 0.5\nRb1 0 0 0 0.5\nCl1 0.5 0.5 0.5 1\n",
      cif_block("crammed", brick) + site_tags + brick_sites + "Cl2 0.5 0.5 0.55\n",
    ]

    rubidium = boxed("rubidium", "3.94 3.94 3.94", `["Rb",0,0,0],["Cl",0.5,0.5,0.5]`)
    write_file("known.cif", blocks.join(""))
    write_file("runs.jsonl", brick_line("run") + ordered_line() + rubidium)
    expect run_command("known.cif runs.jsonl") == CommandResult {
      stdout: """
        run (ClCs): match
          match with known.cif:plain: atoms within 0.000 Å, strain 0.00%
            axes (a, b, c) -> (a, b, c), shift (0.0000, 0.0000, 0.0000), 2 pairs
          not compared with known.cif:vacant: it is disordered
          not compared with known.cif:crammed: it is disordered
        ordered (Cl2CsRb): no match found (no reference has this composition)
          not compared with known.cif:mixed: it is disordered
        rubidium (ClRb): no match found (no reference has this composition)

        """,
      stderr: """
        crystal-new: disordered references set aside: 3
        crystal-new: 1 matched, 0 nearly matched, 2 with no match found

        """,
    }
  })
}

test "screening goes on with only disordered references, and --json lists them" with scenarios {
  with_tool(() => {
    write_file(
      "known.cif",
      cif_block("mixed", cube) + site_tags + "Cs1 0 0 0\nRb1 0 0 0\nCl1 0.5 0.5 0.5\n",
    )
    write_file("runs.jsonl", ordered_line() + brick_line("run"))
    result = run_command("known.cif runs.jsonl --json")
    expect result.exit_code == 0 and result.stderr.contains("set aside: 1\n")
    expect result.stdout.lines() == [
      `{"id":"ordered","formula":"Cl2CsRb","verdict":"no match found","same_composition":0,"compared":0,"search_complete":true,"findings":[],"disordered":["known.cif:mixed"]}`,
      `{"id":"run","formula":"ClCs","verdict":"no match found","same_composition":0,"compared":0,"search_complete":true,"findings":[],"disordered":[]}`,
    ]
  })
}

test "--rescale matches a crystal at the wrong size, and always gives the factor" with scenarios {
  with_tool(() => {
    (reference, large) = (boxed("known", "4 5 6"), boxed("large", "4.2 5.25 6.3"))
    expect report_on([reference], [large]) == """
      large (AlLiSi): near match
        near match with known: atoms within 0.000 Å, strain 5.00%
          axes (a, b, c) -> (a, b, c), shift (0.0000, 0.0000, 0.0000), 3 pairs

      """
    runs = [large, boxed("small", "3.84 4.8 5.76"), boxed("same", "4 5 6")]
    expect report_on([reference], runs, "--rescale") == """
      large (AlLiSi): match
        match with known: atoms within 0.000 Å, strain 0.00%, scaled by 0.9524
          axes (a, b, c) -> (a, b, c), shift (0.0000, 0.0000, 0.0000), 3 pairs
      small (AlLiSi): match
        match with known: atoms within 0.000 Å, strain 0.00%, scaled by 1.0417
          axes (a, b, c) -> (a, b, c), shift (0.0000, 0.0000, 0.0000), 3 pairs
      same (AlLiSi): match
        match with known: atoms within 0.000 Å, strain 0.00%, scaled by 1.0000
          axes (a, b, c) -> (a, b, c), shift (0.0000, 0.0000, 0.0000), 3 pairs

      """
  })
}

// Without --rescale, "squeezed" is a match at 2.8%.
test "the strain is what's left after scaling, even if that's more" with scenarios {
  with_tool(() => {
    runs = [
      boxed("c up 4%", "4 5 6.24"),
      boxed("c up 6%", "4 5 6.36"),
      boxed("squeezed", "4.112 4.88 5.856"),
      boxed("c up 20%", "4 5 7.2"),
      boxed("other", "4.2 5.25 6.3", `["Li",0,0,0],["Al",0.4,0.3,0.2]`),
    ]

    expect report_on([boxed("known", "4 5 6")], runs, "--rescale") == """
      c up 4% (AlLiSi): match
        match with known: atoms within 0.000 Å, strain 2.65%, scaled by 0.9870
          axes (a, b, c) -> (a, b, c), shift (0.0000, 0.0000, 0.0000), 3 pairs
      c up 6% (AlLiSi): near match
        near match with known: atoms within 0.000 Å, strain 3.96%, scaled by 0.9808
          axes (a, b, c) -> (a, b, c), shift (0.0000, 0.0000, 0.0000), 3 pairs
      squeezed (AlLiSi): near match
        near match with known: atoms within 0.000 Å, strain 3.52%, scaled by 1.0070
          axes (a, b, c) -> (a, b, c), shift (0.0000, 0.0000, 0.0000), 3 pairs
      c up 20% (AlLiSi): no match found (compared with 1 reference)
      other (AlLi): no match found (no reference has this composition)

      """
  })
}

const bent_atoms = `["Li",0,0,0],["Al",0.4,0.338,0.2],["Si",0.2,0.6,0.55]`

test "a rescaled prediction's distances are measured in the reference's cell" with scenarios {
  with_tool(() => {
    run = boxed("run", "4.32 5.4 6.48", bent_atoms)
    expect report_on([boxed("known", "4 5 6")], [run], "--rescale --strain 0.5") == """
      run (AlLiSi): match
        match with known: atoms within 0.095 Å, strain 0.00%, scaled by 0.9259
          axes (a, b, c) -> (a, b, c), shift (0.0000, -0.0190, 0.0000), 3 pairs

      """
  })
}

test "the factor goes by the volume per atom, and not by the cell's" with scenarios {
  with_tool(() => {
    atoms = `["Li",0,0,0],["Al",0.2,0.3,0.2],["Si",0.1,0.6,0.55],`
      + `["Li",0.5,0,0],["Al",0.7,0.3,0.2],["Si",0.6,0.6,0.55]`
    run = boxed("doubled", "8.48 5.3 6.36", atoms)
    expect report_on([boxed("known", "4 5 6")], [run], "--rescale") == """
      doubled (AlLiSi): match
        match with known: atoms within 0.000 Å, strain 0.00%, scaled by 0.9434
          axes (a, b, c) -> (2a, b, c), shift (0.0000, 0.0000, 0.0000), 6 pairs

      """
  })
}

test "--json has a scale after the strain, but only with --rescale" with scenarios {
  with_tool(() => {
    (reference, run) =
      (boxed("known", "3 4 5", `["Cu",0,0,0]`), boxed("run", "3 4 5", `["Cu",0,0,0]`))
    line = `{"id":"run","formula":"Cu","verdict":"match","same_composition":1,"compared":1,`
      + `"search_complete":true,"findings":[{"reference":"known","verdict":"match","distance":0,`
      + `"strain_percent":0,"scale":1,"predicted_axes":[[1,0,0],[0,1,0],[0,0,1]],`
      + `"reference_axes":[[1,0,0],[0,1,0],[0,0,1]],"shift":[0,0,0],"pairs":[{"predicted":0,`
      + `"predicted_cell":[0,0,0],"reference":0,"reference_cell":[0,0,0]}]}],"disordered":[]}`
      + "\n"
    expect report_on([reference], [run], "--rescale --json") == line
    expect report_on([reference], [run], "--json") == line.replace(`"scale":1,`, "")
  })
}

test "a crystal that's held at several pressures is listed by the least change of size"
    with scenarios {
  with_tool(() => {
    references = [
      boxed("bent", "4.1 5.125 6.15", bent_atoms),
      boxed("10 GPa", "3.8 4.75 5.7"),
      boxed("0 GPa", "4 5 6"),
      boxed("hot", "4.16 5.2 6.24"),
      boxed("0 GPa again", "4 5 6"),
    ]

    expect report_on(references, [boxed("run", "4.1 5.125 6.15")], "--rescale") == """
      run (AlLiSi): match
        match with hot: atoms within 0.000 Å, strain 0.00%, scaled by 1.0146
          axes (a, b, c) -> (a, b, c), shift (0.0000, 0.0000, 0.0000), 3 pairs
        match with 0 GPa: atoms within 0.000 Å, strain 0.00%, scaled by 0.9756
          axes (a, b, c) -> (a, b, c), shift (0.0000, 0.0000, 0.0000), 3 pairs
        match with 0 GPa again: atoms within 0.000 Å, strain 0.00%, scaled by 0.9756
          axes (a, b, c) -> (a, b, c), shift (0.0000, 0.0000, 0.0000), 3 pairs
        match with 10 GPa: atoms within 0.000 Å, strain 0.00%, scaled by 0.9268
          axes (a, b, c) -> (a, b, c), shift (0.0000, 0.0000, 0.0000), 3 pairs
        match with bent: atoms within 0.097 Å, strain 0.00%, scaled by 1.0000
          axes (a, b, c) -> (a, b, c), shift (0.0000, 0.0190, 0.0000), 3 pairs

      """
  })
}

const alloy_cell = "4 5 6 90 90 90"
const alloy_sites = "Li1 0 0 0\nAl1 0.4 0.3 0.2\nSi1 0.2 0.6 0.55\n"

// The alloy's atoms, and their copies by "-x,-y,z".
const turned_atoms = alloy_atoms + `,["Al",-0.4,-0.3,0.2],["Si",-0.2,-0.6,0.55]`

test "operations under a dotted tag are read" with scenarios {
  with_tool(() => {
    blocks = [
      cif_block("newer", alloy_cell),
      "loop_\n_space_group_symop.operation_xyz\nx,y,z\n-x,-y,z\n",
      site_tags + alloy_sites,
      cif_block("older", alloy_cell),
      "_space_group.name_H-M_alt 'P 1 1 2'\n",
      "loop_\n_symmetry_equiv.pos_as_xyz\nx,y,z\n-x,-y,z\n",
      site_tags + alloy_sites.replace("Li", "Na"),
    ]

    runs = [
      boxed("whole", "4 5 6", turned_atoms),
      boxed("named", "4 5 6", turned_atoms.replace("Li", "Na")),
      boxed("part", "4 5 6"),
    ]

    write_file("known.cif", blocks.join(""))
    write_file("runs.jsonl", runs.join(""))
    expect run_command("known.cif runs.jsonl") == CommandResult {
      stdout: exact_match("whole (Al2LiSi2)", "known.cif:newer", 5)
        + exact_match("named (Al2NaSi2)", "known.cif:older", 5)
        + "part (AlLiSi): no match found (no reference has this composition)\n",
      stderr: "crystal-new: 2 matched, 0 nearly matched, 1 with no match found\n",
    }
  })
}

// A block for bcc iron, which is simple cubic if its symmetry is lost.
fn iron_block(name: Str, symmetry: Str) -> Text {
  "{cif_block(name, "2.87 2.87 2.87 90 90 90")}{symmetry}\n{site_tags}Fe1 0 0 0\n"
}

fn iron_lines() -> Text {
  boxed("bcc", "2.87 2.87 2.87", `["Fe",0,0,0],["Fe",0.5,0.5,0.5]`)
    + boxed("simple", "2.87 2.87 2.87", `["Fe",0,0,0]`)
}

const only_special = "gives magnetic or modulated symmetry, but no ordinary operations are listed"

test "a reference with only magnetic symmetry stops the screening" with scenarios {
  with_tool(() => {
    symmetry = """
      _space_group_magn.name_BNS "I -1"
      _space_group_magn.number_BNS 2.4
      loop_ _space_group_symop_magn_operation.xyz x,y,z,+1 -x,-y,-z,+1
      loop_ _space_group_symop_magn_centering.xyz x,y,z,+1 x+1/2,y+1/2,z+1/2,+1
      """

    write_file("known.cif", iron_block("iron", symmetry))
    write_file("runs.jsonl", iron_lines())
    expect run_command("known.cif runs.jsonl") == CommandResult {
      exit_code: 2,
      stderr: """
        crystal-new: known.cif:iron: _space_group_magn.name_BNS {only_special}
        crystal-new: nothing was screened, because the reference collection can't all be read

        """,
    }
  })
}

test "a magnetic or modulated prediction is read only by ordinary operations" with scenarios {
  with_tool(() => {
    modulated = "loop_ _space_group_symop_ssg_operation_algebraic x1,x2,x3,x4"
    centered = "x1+1/2,x2+1/2,x3+1/2,x4"
    blocks = [
      iron_block("modulated", "_space_group_ssg_name 'I-1(abg)0' {modulated} {centered}"),
      iron_block(
        "superspace",
        "loop_ _superspace_group_symop.operation_algebraic x1,x2,x3,x4 {centered}",
      ),
      iron_block(
        "spins",
        cif_operations("x,y,z")
          + "loop_ _MAGNETIC_SPACE_GROUP_SYMOP_OPERATION_XYZ x,y,z,+1 x+1/2,y+1/2,z+1/2,-1",
      ),
      cif_block("average", alloy_cell),
      "_space_group_ssg_name 'P2(00g)0' {modulated} -x1,-x2,x3,x4\n",
      "loop_ _space_group_symop_operation_xyz x,y,z -x,-y,z\n",
      site_tags + alloy_sites,
      cif_block("moments", alloy_cell),
      "_symmetry_space_group_name_H-M 'P 1'\n",
      "loop_ _symmetry_equiv_pos_site_id _symmetry_equiv_pos_as_xyz 1 'x, y, z'\n",
      site_tags + alloy_sites,
      "loop_ _atom_site_moment_label _atom_site_moment_crystalaxis_z Li1 0.5\n",
    ]

    alloys = boxed("whole", "4 5 6", turned_atoms) + boxed("part", "4 5 6")
    write_file("known.jsonl", iron_lines() + alloys)
    write_file("runs.cif", blocks.join(""))
    expect run_command("known.jsonl runs.cif") == CommandResult {
      exit_code: 1,
      stdout: exact_match("runs.cif:average (Al2LiSi2)", "whole", 5)
        + exact_match("runs.cif:moments (AlLiSi)", "part", 3),
      stderr: """
        crystal-new: runs.cif:modulated: _space_group_ssg_name {only_special}
        crystal-new: runs.cif:superspace: _superspace_group_symop.operation_algebraic {only_special}
        crystal-new: runs.cif:spins: _MAGNETIC_SPACE_GROUP_SYMOP_OPERATION_XYZ {only_special}
        crystal-new: 2 matched, 0 nearly matched, 0 with no match found, 3 unreadable

        """,
    }
  })
}

const hydrogen_tags = site_tags + "_atom_site_attached_hydrogens\n"
const dry_sites = "Li1 0 0 0 0\nAl1 0.4 0.3 0.2 ?\nSi1 0.2 0.6 0.55 .\n"

fn brucite_block() -> Text {
  cif_block("brucite", "3.147 3.147 4.769 90 90 120")
    + cif_operations("x,y,z -x,-y,-z")
    + hydrogen_tags
    + "Mg1 0 0 0 0\nO1 0.3333 0.6667 0.22 1\n"
}

const dioxide_line =
  `{"id":"dioxide","cell":[[3.147,0,0],[-1.5735,2.725382,0],[0,0,4.769]],"atoms":[["Mg",0,0,0],`
    + `["O",0.3333,0.6667,0.22],["O",0.6667,0.3333,0.78]]}`

test "a reference with attached hydrogens is set aside, with H among its elements" with scenarios {
  with_tool(() => {
    hydroxide = dioxide_line
      .replace("dioxide", "hydroxide")
      .replace("0.78]", `0.78],["H",0.3333,0.6667,0.42],["H",0.6667,0.3333,0.58]`)
    dry = cif_block("dry", alloy_cell) + hydrogen_tags + dry_sites
    write_file("known.cif", brucite_block() + dry)
    write_file("runs.jsonl", "{dioxide_line}\n{hydroxide}\n{boxed("alloy", "4 5 6")}")
    expect run_command("known.cif runs.jsonl") == CommandResult {
      stdout: """
        dioxide (MgO2): no match found (no reference has this composition)
        hydroxide (H2MgO2): no match found (no reference has this composition)
          not compared with known.cif:brucite: it is disordered
        {exact_match("alloy (AlLiSi)", "known.cif:dry", 3)}
        """,
      stderr: """
        crystal-new: disordered references set aside: 1
        crystal-new: 1 matched, 0 nearly matched, 2 with no match found

        """,
    }
  })
}

test "a prediction with attached hydrogens, or a word for their number, is unreadable"
    with scenarios {
  with_tool(() => {
    worded = cif_block("worded", alloy_cell) + hydrogen_tags + dry_sites.replace("?", "two")
    dry = cif_block("dry", alloy_cell) + hydrogen_tags + dry_sites
    write_file("known.jsonl", "{dioxide_line}\n{boxed("alloy", "4 5 6")}")
    write_file("runs.cif", brucite_block() + worded + dry)
    expect run_command("known.jsonl runs.cif") == CommandResult {
      exit_code: 1,
      stdout: exact_match("runs.cif:dry (AlLiSi)", "alloy", 3),
      stderr: """
        crystal-new: runs.cif:brucite: it is disordered: a site has attached hydrogens with no positions
        crystal-new: runs.cif:worded: _atom_site_attached_hydrogens: "two" isn't a number
        crystal-new: 1 matched, 0 nearly matched, 0 with no match found, 2 unreadable

        """,
    }
  })
}

fn alloy_poscar(scale: Str, axes: Str = "2 0 0\n0 2.5 0\n0 0 3") -> Text {
  "alloy\n{scale}\n{axes}\nLi Al Si\n1 1 1\nDirect\n0 0 0\n0.4 0.3 0.2\n0.2 0.6 0.55\n"
}

test "a POSCAR's scale is the one or three numbers that begin its line" with scenarios {
  with_tool(() => {
    write_file("known.jsonl", boxed("alloy", "4 5 6"))
    write_file("warm.vasp", alloy_poscar("2 at 300 K and 5 GPa"))
    write_file("second.vasp", alloy_poscar("2 run 2"))
    write_file("three.vasp", alloy_poscar("4 5 6 for the 2 x 2 run", "1 0 0\n0 1 0\n0 0 1"))
    write_file("two.vasp", alloy_poscar("2 300 K 5 GPa"))
    write_file("worded.vasp", alloy_poscar("scale 2"))
    matches =
      ["warm", "second", "three"].map(name => exact_match("{name}.vasp (AlLiSi)", "alloy", 3))
    expect run_command("known.jsonl warm.vasp second.vasp three.vasp two.vasp worded.vasp")
      == CommandResult {
        exit_code: 1,
        stdout: matches.join(""),
        stderr: """
          crystal-new: two.vasp: read as a POSCAR: line 2: expected a scale
          crystal-new: worded.vasp: read as a POSCAR: line 2: expected a scale
          crystal-new: 3 matched, 0 nearly matched, 0 with no match found, 2 unreadable

          """,
      }
  })
}
