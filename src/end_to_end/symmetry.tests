// Which of a CIF's operations are read, and when a block is refused for the lack of them.
import server/scenarios { CommandResult, run_command, write_file }
import /src/main { with_tool }
import ./helpers {
  alloy_atoms, alloy_cell, alloy_sites, boxed, brick_line, cif_block, cif_operations, exact_match,
  site_tags,
}

// The alloy's atoms, and their copies by "-x,-y,z".
const turned_atoms = alloy_atoms + `,["Al",-0.4,-0.3,0.2],["Si",-0.2,-0.6,0.55]`

test "operations under a dotted tag are read" with scenarios {
  with_tool(() => {
    blocks = [
      cif_block("newer", alloy_cell),
      "loop_\n_space_group_symop.operation_xyz\nx,y,z\n-x,-y,z\n",
      site_tags + alloy_sites,
      cif_block("older", alloy_cell),
      "_space_group.name_H-M_alt 'P 1 1 2'\n",
      "loop_\n_symmetry_equiv.pos_as_xyz\nx,y,z\n-x,-y,z\n",
      site_tags + alloy_sites.replace("Li", "Na"),
    ]

    runs = [
      boxed("whole", "4 5 6", turned_atoms),
      boxed("named", "4 5 6", turned_atoms.replace("Li", "Na")),
      boxed("part", "4 5 6"),
    ]

    write_file("known.cif", blocks.join(""))
    write_file("runs.jsonl", runs.join(""))
    expect run_command("known.cif runs.jsonl") == CommandResult {
      stdout: exact_match("whole (Al2LiSi2)", "known.cif:newer", 5)
        + exact_match("named (Al2NaSi2)", "known.cif:older", 5)
        + "part (AlLiSi): no match found (no reference has this composition)\n",
      stderr: "crystal-new: 2 matched, 0 nearly matched, 1 with no match found\n",
    }
  })
}

test "a reference that names a space group but has no operations stops the screening"
    with scenarios {
  with_tool(() => {
    write_file("known/cscl.jsonl", brick_line("CsCl"))
    write_file(
      "known/salt.cif",
      cif_block("NaCl", "5.64 5.64 5.64 90 90 90")
        + "_symmetry_space_group_name_H-M 'F m -3 m'\n"
        + site_tags
        + "Na1 0 0 0\nCl1 0.5 0.5 0.5\n",
    )
    write_file("run.jsonl", brick_line("run"))
    expect run_command("known run.jsonl") == CommandResult {
      exit_code: 2,
      stderr: """
        crystal-new: known/salt.cif:NaCl: the space group is "F m -3 m", but its operations aren't listed
        crystal-new: nothing was screened, because the reference collection can't all be read

        """,
    }
  })
}

// A block for bcc iron, which is simple cubic if its symmetry is lost.
fn iron_block(name: Str, symmetry: Str) -> Text {
  "{cif_block(name, "2.87 2.87 2.87 90 90 90")}{symmetry}\n{site_tags}Fe1 0 0 0\n"
}

fn iron_lines() -> Text {
  boxed("bcc", "2.87 2.87 2.87", `["Fe",0,0,0],["Fe",0.5,0.5,0.5]`)
    + boxed("simple", "2.87 2.87 2.87", `["Fe",0,0,0]`)
}

const only_special = "gives magnetic or modulated symmetry, but no ordinary operations are listed"

test "a reference with only magnetic symmetry stops the screening" with scenarios {
  with_tool(() => {
    symmetry = """
      _space_group_magn.name_BNS "I -1"
      _space_group_magn.number_BNS 2.4
      loop_ _space_group_symop_magn_operation.xyz x,y,z,+1 -x,-y,-z,+1
      loop_ _space_group_symop_magn_centering.xyz x,y,z,+1 x+1/2,y+1/2,z+1/2,+1
      """

    write_file("known.cif", iron_block("iron", symmetry))
    write_file("runs.jsonl", iron_lines())
    expect run_command("known.cif runs.jsonl") == CommandResult {
      exit_code: 2,
      stderr: """
        crystal-new: known.cif:iron: _space_group_magn.name_BNS {only_special}
        crystal-new: nothing was screened, because the reference collection can't all be read

        """,
    }
  })
}

test "a magnetic or modulated prediction is read only by ordinary operations" with scenarios {
  with_tool(() => {
    modulated = "loop_ _space_group_symop_ssg_operation_algebraic x1,x2,x3,x4"
    centered = "x1+1/2,x2+1/2,x3+1/2,x4"
    blocks = [
      iron_block("modulated", "_space_group_ssg_name 'I-1(abg)0' {modulated} {centered}"),
      iron_block(
        "superspace",
        "loop_ _superspace_group_symop.operation_algebraic x1,x2,x3,x4 {centered}",
      ),
      iron_block(
        "spins",
        cif_operations("x,y,z")
          + "loop_ _MAGNETIC_SPACE_GROUP_SYMOP_OPERATION_XYZ x,y,z,+1 x+1/2,y+1/2,z+1/2,-1",
      ),
      cif_block("average", alloy_cell),
      "_space_group_ssg_name 'P2(00g)0' {modulated} -x1,-x2,x3,x4\n",
      "loop_ _space_group_symop_operation_xyz x,y,z -x,-y,z\n",
      site_tags + alloy_sites,
      cif_block("moments", alloy_cell),
      "_symmetry_space_group_name_H-M 'P 1'\n",
      "loop_ _symmetry_equiv_pos_site_id _symmetry_equiv_pos_as_xyz 1 'x, y, z'\n",
      site_tags + alloy_sites,
      "loop_ _atom_site_moment_label _atom_site_moment_crystalaxis_z Li1 0.5\n",
    ]

    alloys = boxed("whole", "4 5 6", turned_atoms) + boxed("part", "4 5 6")
    write_file("known.jsonl", iron_lines() + alloys)
    write_file("runs.cif", blocks.join(""))
    expect run_command("known.jsonl runs.cif") == CommandResult {
      exit_code: 1,
      stdout: exact_match("runs.cif:average (Al2LiSi2)", "whole", 5)
        + exact_match("runs.cif:moments (AlLiSi)", "part", 3),
      stderr: """
        crystal-new: runs.cif:modulated: _space_group_ssg_name {only_special}
        crystal-new: runs.cif:superspace: _superspace_group_symop.operation_algebraic {only_special}
        crystal-new: runs.cif:spins: _MAGNETIC_SPACE_GROUP_SYMOP_OPERATION_XYZ {only_special}
        crystal-new: 2 matched, 0 nearly matched, 0 with no match found, 3 unreadable

        """,
    }
  })
}

test "a space group with no operations is the reason, ahead of magnetism and disorder"
    with scenarios {
  with_tool(() => {
    blocks = [
      cif_block("iron", "2.87 2.87 2.87 90 90 90"),
      "_space_group_magn.name_BNS 'I -1'\n_space_group.name_H-M_alt 'I m -3 m'\n",
      site_tags + "_atom_site_occupancy\nFe1 0 0 0 0.5\n",
      cif_block("alloy", alloy_cell) + site_tags + alloy_sites,
    ]

    write_file("known.cif", blocks.join(""))
    write_file("run.jsonl", boxed("run", "4 5 6"))
    expect run_command("known.cif run.jsonl") == CommandResult {
      exit_code: 2,
      stderr: """
        crystal-new: known.cif:iron: the space group is "I m -3 m", but its operations aren't listed
        crystal-new: nothing was screened, because the reference collection can't all be read

        """,
    }
  })
}
