// Disordered predictions are unreadable, and disordered references are set aside.
import server/scenarios { CommandResult, run_command, write_file }
import /src/main { with_tool }
import ./helpers {
  alloy_atoms, alloy_cell, boxed, brick, brick_line, brick_sites, cif_block, cif_operations,
  exact_match, site_tags,
}

test "a prediction with a split site is disordered, and one that's only rounded isn't"
    with scenarios {
  with_tool(() => {
    mirrored = cif_operations("x,y,z x,y,-z") + site_tags
    write_file("known.jsonl", brick_line("CsCl"))
    write_file(
      "runs.cif",
      cif_block("split", brick)
        + mirrored
        + "Cs1 0 0 0.02\nCl1 0.5 0.5 0.5\n"
        + cif_block("rounded", brick)
        + mirrored
        + "Cs1 0 0 0\nCl1 0.5 0.5 0.49\n",
    )
    expect run_command("known.jsonl runs.cif") == CommandResult {
      exit_code: 1,
      stdout: exact_match("runs.cif:rounded (ClCs)", "CsCl", 2),
      stderr: """
        crystal-new: runs.cif:split: it is disordered: two atoms are within 0.5 Å
        crystal-new: 1 matched, 0 nearly matched, 0 with no match found, 1 unreadable

        """,
    }
  })
}

fn ordered_line() -> Text {
  atoms = `["Cs",0,0,0],["Rb",0.5,0,0],["Cl",0.25,0.5,0.5],["Cl",0.75,0.5,0.5]`
  boxed("ordered", "8.06 4.03 4.03", atoms)
}

const cube = "4.03 4.03 4.03 90 90 90"

test "disordered references are set aside, and named by predictions with their elements"
    with scenarios {
  with_tool(() => {
    occupied = site_tags + "_atom_site_occupancy\n"
    blocks = [
      cif_block("vacant", brick) + occupied + "Cs1 0 0 0 0.98\nCl1 0.5 0.5 0.5 .\n",
      cif_block("plain", brick) + occupied + "Cs1 0 0 0 ?\nCl1 0.5 0.5 0.5 1\n",
      cif_block("mixed", cube) + occupied + "Cs1 0 0 0 0.5\nRb1 0 0 0 0.5\nCl1 0.5 0.5 0.5 1\n",
      cif_block("crammed", brick) + site_tags + brick_sites + "Cl2 0.5 0.5 0.55\n",
    ]

    rubidium = boxed("rubidium", "3.94 3.94 3.94", `["Rb",0,0,0],["Cl",0.5,0.5,0.5]`)
    write_file("known.cif", blocks.join(""))
    write_file("runs.jsonl", brick_line("run") + ordered_line() + rubidium)
    expect run_command("known.cif runs.jsonl") == CommandResult {
      stdout: """
        run (ClCs): match
          match with known.cif:plain: atoms within 0.000 Å, strain 0.00%
            axes (a, b, c) -> (a, b, c), shift (0.0000, 0.0000, 0.0000), 2 pairs
          not compared with known.cif:vacant: it is disordered
          not compared with known.cif:crammed: it is disordered
        ordered (Cl2CsRb): no match found (no reference has this composition)
          not compared with known.cif:mixed: it is disordered
        rubidium (ClRb): no match found (no reference has this composition)

        """,
      stderr: """
        crystal-new: disordered references set aside: 3
        crystal-new: 1 matched, 0 nearly matched, 2 with no match found

        """,
    }
  })
}

test "screening goes on with only disordered references, and --json lists them" with scenarios {
  with_tool(() => {
    write_file(
      "known.cif",
      cif_block("mixed", cube) + site_tags + "Cs1 0 0 0\nRb1 0 0 0\nCl1 0.5 0.5 0.5\n",
    )
    write_file("runs.jsonl", ordered_line() + brick_line("run"))
    result = run_command("known.cif runs.jsonl --json")
    expect result.exit_code == 0 and result.stderr.contains("set aside: 1\n")
    expect result.stdout.lines() == [
      `{"id":"ordered","formula":"Cl2CsRb","verdict":"no match found","same_composition":0,"compared":0,"search_complete":true,"findings":[],"disordered":["known.cif:mixed"]}`,
      `{"id":"run","formula":"ClCs","verdict":"no match found","same_composition":0,"compared":0,"search_complete":true,"findings":[],"disordered":[]}`,
    ]
  })
}

const hydrogen_tags = site_tags + "_atom_site_attached_hydrogens\n"
const dry_sites = "Li1 0 0 0 0\nAl1 0.4 0.3 0.2 ?\nSi1 0.2 0.6 0.55 .\n"

fn brucite_block() -> Text {
  cif_block("brucite", "3.147 3.147 4.769 90 90 120")
    + cif_operations("x,y,z -x,-y,-z")
    + hydrogen_tags
    + "Mg1 0 0 0 0\nO1 0.3333 0.6667 0.22 1\n"
}

const dioxide_line =
  `{"id":"dioxide","cell":[[3.147,0,0],[-1.5735,2.725382,0],[0,0,4.769]],"atoms":[["Mg",0,0,0],`
    + `["O",0.3333,0.6667,0.22],["O",0.6667,0.3333,0.78]]}`

test "a reference with attached hydrogens is set aside, with H among its elements" with scenarios {
  with_tool(() => {
    hydroxide = dioxide_line
      .replace("dioxide", "hydroxide")
      .replace("0.78]", `0.78],["H",0.3333,0.6667,0.42],["H",0.6667,0.3333,0.58]`)
    dry = cif_block("dry", alloy_cell) + hydrogen_tags + dry_sites
    write_file("known.cif", brucite_block() + dry)
    write_file("runs.jsonl", "{dioxide_line}\n{hydroxide}\n{boxed("alloy", "4 5 6")}")
    expect run_command("known.cif runs.jsonl") == CommandResult {
      stdout: """
        dioxide (MgO2): no match found (no reference has this composition)
        hydroxide (H2MgO2): no match found (no reference has this composition)
          not compared with known.cif:brucite: it is disordered
        {exact_match("alloy (AlLiSi)", "known.cif:dry", 3)}
        """,
      stderr: """
        crystal-new: disordered references set aside: 1
        crystal-new: 1 matched, 0 nearly matched, 2 with no match found

        """,
    }
  })
}

test "a prediction with attached hydrogens, or a word for their number, is unreadable"
    with scenarios {
  with_tool(() => {
    worded = cif_block("worded", alloy_cell) + hydrogen_tags + dry_sites.replace("?", "two")
    dry = cif_block("dry", alloy_cell) + hydrogen_tags + dry_sites
    write_file("known.jsonl", "{dioxide_line}\n{boxed("alloy", "4 5 6")}")
    write_file("runs.cif", brucite_block() + worded + dry)
    expect run_command("known.jsonl runs.cif") == CommandResult {
      exit_code: 1,
      stdout: exact_match("runs.cif:dry (AlLiSi)", "alloy", 3),
      stderr: """
        crystal-new: runs.cif:brucite: it is disordered: a site has attached hydrogens with no positions
        crystal-new: runs.cif:worded: _atom_site_attached_hydrogens: "two" isn't a number
        crystal-new: 1 matched, 0 nearly matched, 0 with no match found, 2 unreadable

        """,
    }
  })
}

const split_wet_silicon = "Si1 0.2 0.6 0.55 1 2\nSi2 0.2 0.6 0.6 1 0\n"

// Each site has an occupancy, and then a count of attached hydrogens.
fn alloy_block(name: Str, lithium_occupancy: Str, silicon: Str = "Si1 0.2 0.6 0.55 1 0\n") -> Text {
  cif_block(name, alloy_cell)
    + site_tags
    + "_atom_site_occupancy\n_atom_site_attached_hydrogens\n"
    + "Li1 0 0 0 {lithium_occupancy} 0\nAl1 0.4 0.3 0.2 1 0\n{silicon}"
}

test "of several signs of disorder, the reason is occupancy and then atoms that are too close"
    with scenarios {
  with_tool(() => {
    (name, occupancy, reason) = each(
      ("all_three", "0.5", "a site is partly occupied"),
      ("split", "1", "two atoms are within 0.5 Å"),
    )

    write_file("known.jsonl", boxed("alloy", "4 5 6"))
    write_file(
      "runs.cif",
      alloy_block(name, occupancy, split_wet_silicon) + alloy_block("plain", "1"),
    )
    expect run_command("known.jsonl runs.cif") == CommandResult {
      exit_code: 1,
      stdout: exact_match("runs.cif:plain (AlLiSi)", "alloy", 3),
      stderr: """
        crystal-new: runs.cif:{name}: it is disordered: {reason}
        crystal-new: 1 matched, 0 nearly matched, 0 with no match found, 1 unreadable

        """,
    }
  })
}

test "attached hydrogens count among the elements, whatever else makes a reference disordered"
    with scenarios {
  with_tool(() => {
    blocks = [
      alloy_block("vacant", "0.8"),
      alloy_block("wet", "0.5", split_wet_silicon),
      alloy_block("plain", "1"),
    ]

    runs = [
      boxed("run", "4.4 5.5 6.6", `["Si",0.2,0.6,0.55],["Li",0,0,0],["Al",0.4,0.3,0.2]`),
      boxed("hydride", "4.4 5.5 6.6", alloy_atoms + `,["H",0.7,0.8,0.8]`),
    ]

    write_file("known.cif", blocks.join(""))
    write_file("runs.jsonl", runs.join(""))
    expect run_command("known.cif runs.jsonl --rescale --pairs") == CommandResult {
      stdout: """
        run (AlLiSi): match
          match with known.cif:plain: atoms within 0.000 Å, strain 0.00%, scaled by 0.9091
            axes (a, b, c) -> (a, b, c), shift (0.0000, 0.0000, 0.0000), 3 pairs
              Si 0 -> 2
              Li 1 -> 0
              Al 2 -> 1
          not compared with known.cif:vacant: it is disordered
        hydride (AlHLiSi): no match found (no reference has this composition)
          not compared with known.cif:wet: it is disordered

        """,
      stderr: """
        crystal-new: disordered references set aside: 2
        crystal-new: 1 matched, 0 nearly matched, 1 with no match found

        """,
    }
  })
}
