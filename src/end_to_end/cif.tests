// Reading a CIF's blocks and sites.
import server/scenarios { CommandResult, run_command, write_file }
import /src/main { with_tool }
import ./helpers {
  boxed, brick, brick_line, brick_sites, cif_block, cif_operations, exact_match, site_tags,
}

const marcasite = """
  # From the collection
  data_global
  _publ_section_title
  ;
  Marcasite, refined again. Text may hold anything:
  data_not_a_block
  loop_ _cell_length_a 9
  ;
  _publ_contact_author_name 'the group's #2 lab'

  data_FeS2
  _symmetry_space_group_name_H-M 'P n n m'
  _cell_length_a 4.443(1)
  _cell_length_b 5.425(1)
  _cell_length_c 3.387(2)  # in angstroms
  _cell_angle_alpha 90
  _cell_angle_beta 90.
  _cell_angle_gamma 90.00
  loop_
  _space_group_symop_id
  _space_group_symop_operation_xyz
  1 'x, y, z'
  2 '-x, -y, z'
  3 '-x+1/2, y+1/2, -z+1/2'
  4 '-x, -y, -z'
  5 'x+1/2, -y+1/2, -z+1/2'
  6 'x, y, -z'
  7 'x+1/2, -y+1/2, z+1/2'
  8 '-x+1/2, y+1/2, z+1/2'
  loop_
  _atom_site_label
  _atom_site_type_symbol
  _atom_site_fract_x
  _atom_site_fract_y
  _atom_site_fract_z
  _atom_site_occupancy
  M1 Fe2+ 0 0 0 1.0
  X1 S1- 0.200(1) 0.378(1) 0 0.99(1)
  loop_
  _atom_site_aniso_label
  _atom_site_aniso_U_11
  M1 0.007
  X1 ?

  """

test "a CIF from a journal is a reference, named by its path and its block" with scenarios {
  with_tool(() => {
    write_file("known/marcasite.cif", marcasite)
    atoms = `["S",0.3,0.578,0.3],["S",0.9,0.822,0.3],["S",0.4,0.078,0.8],["S",0.8,0.322,0.8],`
      + `["Fe",0.1,0.2,0.3],["Fe",0.6,0.7,0.8]`
    write_file("run.jsonl", boxed("run", "4.443 5.425 3.387", atoms))
    expect run_command("known run.jsonl") == CommandResult {
      stdout: """
        run (FeS2): match
          match with known/marcasite.cif:FeS2: atoms within 0.000 Å, strain 0.00%
            axes (a, b, c) -> (a, b, c), shift (-0.1000, -0.2000, -0.3000), 6 pairs

        """,
      stderr: "crystal-new: 1 matched, 0 nearly matched, 0 with no match found\n",
    }
  })
}

test "a CIF in capitals with a rounded site matches its atoms in full" with scenarios {
  with_tool(() => {
    cell = "3.21 3.21 5.21 90 90 120"
    write_file(
      "known.cif",
      cif_block("magnesium", cell)
        + site_tags
        + "Mg1 0.333333 0.666667 0.25\nMg2 0.666667 0.333333 0.75\n",
    )
    text = "DATA_Mg\nLOOP_\n_ATOM_SITE_FRACT_Z\n_ATOM_SITE_LABEL\n_ATOM_SITE_FRACT_X\n"
      + "_ATOM_SITE_FRACT_Y\n.25 Mg1 .33 .67\n"
      + cif_block("", cell).trim_prefix("data_\n").upper_ascii()
      + cif_operations(
        "X,Y,Z X-Y,X,1/2+Z Y,X,-Z -X,-Y,-Z -Y,X-Y,Z X,X-Y,1/2-Z -X+Y,-X,1/2-Z -X+Y,Y,1/2-Z "
          + "-Y,-X,Z -X,-Y,1/2+Z X-Y,-Y,-Z Y,-X+Y,-Z -X,-X+Y,1/2+Z -X,-X+Y,-Z Y,-X+Y,1/2+Z X-Y,-Y,1/2+Z "
          + "-X+Y,-X,Z -Y,-X,1/2-Z X,Y,1/2-Z -X+Y,Y,Z X,X-Y,Z -Y,X-Y,1/2-Z X-Y,X,-Z Y,X,1/2+Z"
      )
    write_file("MG.CIF", text.replace("\n", "\r\n"))
    result = run_command("known.cif MG.CIF --tolerance 0.005")
    expect result.exit_code == 0 and result.stdout == """
      MG.CIF:Mg (Mg): match
        match with known.cif:magnesium: atoms within 0.000 Å, strain 0.00%
          axes (a, b, c) -> (a, b, c), shift (0.0000, 0.0000, 0.0000), 2 pairs

      """
  })
}

test "--pairs numbers a CIF's atoms by their first copy" with scenarios {
  with_tool(() => {
    cell = "4.1 5.2 6.3 81 85 77"
    write_file(
      "known.cif",
      cif_block("known", cell)
        + cif_operations("x,y,z -x,-y,-z")
        + site_tags
        + "Cu1 0 0 0\nCl1 0.21 0.27 0.13\nO1 0.12 -0.24 0.22\n",
    )
    write_file(
      "run.cif",
      cif_block("run", cell)
        + "_symmetry_space_group_name_H-M 'P 1'\n"
        + site_tags
        + "O1 -0.12 0.24 -0.22\nO2 0.12 -0.24 0.22\nCl1 -0.21 -0.27 -0.13\nCl2 0.21 0.27 0.13\n"
        + "Cu1 0 0 0\nCu2 1 0 0\n",
    )
    result = run_command("known.cif run.cif --pairs")
    expect result.exit_code == 0 and result.stdout == """
      run.cif:run (Cl2CuO2): match
        match with known.cif:known: atoms within 0.000 Å, strain 0.00%
          axes (a, b, c) -> (a, b, c), shift (0.0000, 0.0000, 0.0000), 5 pairs
            O 0+a+c -> 4+a+c
            O 1+a+b+c -> 3+a+b+c
            Cl 2+2a+b+c -> 2+2a+b+c
            Cl 3+a+c -> 1+a+c
            Cu 4+a+b+c -> 0+a+b+c

      """
  })
}

test "each block that can't be read counts as one, and the others still read" with scenarios {
  with_tool(() => {
    blocks = [
      cif_block("label", brick) + site_tags + "Cs1 0 0 0\nOW1 0.5 0.5 0.5\n",
      cif_block("no_group", brick) + cif_operations("x,y,z -y,x,z") + site_tags + brick_sites,
      cif_block("short_loop", brick) + site_tags + "Cs1 0 0 0\nCl1 0.5 0.5\n",
      cif_block("no_angle", "3.9 4.1 4.4 90 90 ?") + site_tags + brick_sites,
      cif_block("heavy", "4.07 4.07 4.07 90 90 90")
        + cif_operations("x,y,z x+0.5,y+0.5,z")
        + site_tags
        + "Li1 0 0 0\nD1 0.5 0 0\n",
    ]

    write_file("known.jsonl", brick_line("CsCl"))
    write_file("runs.cif", blocks.join(""))
    write_file("paper.cif", "data_global\n_journal_year 1999\n")
    expect run_command("known.jsonl runs.cif paper.cif") == CommandResult {
      exit_code: 1,
      stdout: "runs.cif:heavy (HLi): no match found (no reference has this composition)\n",
      stderr: """
        crystal-new: runs.cif:label: "OW1" doesn't name an element
        crystal-new: runs.cif:no_group: the symmetry operations don't form a group
        crystal-new: runs.cif:short_loop: the loop of _atom_site_label is unfinished
        crystal-new: runs.cif:no_angle: a value of _cell_angle_gamma is missing
        crystal-new: paper.cif: the file has no data block with a crystal
        crystal-new: 0 matched, 0 nearly matched, 1 with no match found, 5 unreadable

        """,
    }
  })
}

test "a crystal that an endless text swallows, or that has no block, isn't passed over"
    with scenarios {
  with_tool(() => {
    crystal = cif_block("run", brick) + site_tags + brick_sites
    write_file("known.jsonl", brick_line("CsCl"))
    write_file("runs.cif", concat([
      crystal.trim_prefix("data_run"),
      crystal,
      "data_paper _author M",
      [0xFC],
      "ller _title\n;",
      crystal,
    ]))
    expect run_command("known.jsonl runs.cif") == CommandResult {
      exit_code: 1,
      stdout: exact_match("runs.cif:run (ClCs)", "CsCl", 2),
      stderr: """
        crystal-new: runs.cif: a crystal comes before the first data_ line
        crystal-new: runs.cif:paper: a text that starts with ";" never ends, and takes the rest of the file
        crystal-new: 1 matched, 0 nearly matched, 0 with no match found, 2 unreadable

        """,
    }
  })
}

test "a crystal between two titles that lack their closing semicolons isn't passed over"
    with scenarios {
  with_tool(() => {
    write_file("known.jsonl", boxed("known", "3 4 5", `["Cu",0,0,0]`))
    parts = [
      "data_journal\n_journal_name_full Acta Cryst\n",
      "data_paper1\n_publ_section_title\n;\nOn copper\n",
      cif_block("copper", "3 4 5 90 90 90") + site_tags + "Cu1 0 0 0\n",
      "data_paper2\n_publ_section_title\n;\nOn iron\n",
      cif_block("iron", "3 4 5 90 90 90") + site_tags + "Fe1 0 0 0\n",
    ]

    write_file("runs.cif", parts.join(""))
    expect run_command("known.jsonl runs.cif") == CommandResult {
      exit_code: 1,
      stdout: "runs.cif:iron (Fe): no match found (no reference has this composition)\n",
      stderr: """
        crystal-new: runs.cif:paper1: the value "On" has no tag, and a text with no closing ";" may have swallowed a crystal
        crystal-new: 0 matched, 0 nearly matched, 1 with no match found, 1 unreadable

        """,
    }

    as_collection = run_command("runs.cif known.jsonl")
    expect as_collection.exit_code == 2 and as_collection.stdout == ""
  })
}
