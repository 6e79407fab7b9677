// Reading a POSCAR or a CONTCAR.
import server/scenarios { CommandResult, run_command, write_file }
import /src/main { with_tool }
import ./helpers { boxed, caesium_chloride, exact_match }

fn alloy_poscar(scale: Str, axes: Str = "2 0 0\n0 2.5 0\n0 0 3") -> Text {
  "alloy\n{scale}\n{axes}\nLi Al Si\n1 1 1\nDirect\n0 0 0\n0.4 0.3 0.2\n0.2 0.6 0.55\n"
}

test "a POSCAR's scale is the one or three numbers that begin its line" with scenarios {
  with_tool(() => {
    write_file("known.jsonl", boxed("alloy", "4 5 6"))
    write_file("warm.vasp", alloy_poscar("2 at 300 K and 5 GPa"))
    write_file("second.vasp", alloy_poscar("2 run 2"))
    write_file("three.vasp", alloy_poscar("4 5 6 for the 2 x 2 run", "1 0 0\n0 1 0\n0 0 1"))
    write_file("two.vasp", alloy_poscar("2 300 K 5 GPa"))
    write_file("worded.vasp", alloy_poscar("scale 2"))
    matches =
      ["warm", "second", "three"].map(name => exact_match("{name}.vasp (AlLiSi)", "alloy", 3))
    expect run_command("known.jsonl warm.vasp second.vasp three.vasp two.vasp worded.vasp")
      == CommandResult {
        exit_code: 1,
        stdout: matches.join(""),
        stderr: """
          crystal-new: two.vasp: read as a POSCAR: line 2: expected a scale
          crystal-new: worded.vasp: read as a POSCAR: line 2: expected a scale
          crystal-new: 3 matched, 0 nearly matched, 0 with no match found, 2 unreadable

          """,
      }
  })
}

test "a trajectory is refused, and a CONTCAR with all its velocities is read" with scenarios {
  with_tool(() => {
    first = "CsCl\n1\n4.12 0 0\n0 4.12 0\n0 0 4.12\nCs Cl\n1 1\nDirect\n0 0 0\n0.5 0.5 0.5\n"
    lattice =
      "Lattice velocities and vectors\n1\n0 0 0\n0 0 0\n0 0 0\n4.12 0 0\n0 4.12 0\n0 0 4.12\n"
    velocities = "\n0.1E-02 0 0\n0 0.2E-02 0\n"
    predictor = "\n1\n2.0\n0.1E+01 0.0 0.0 0.0\n0 0 0\n0.5 0.5 0.5\n" + "0 0 0\n".repeat(4)
    write_file("known.jsonl", caesium_chloride("CsCl"))
    write_file("headed.vasp", first + "Direct\n0 0 0\n0.5 0.5 0.3\nDirect\n0 0 0\n0.5 0.5 0.1\n")
    write_file("spaced.vasp", first + "\n0 0 0\n0.5 0.5 0.3\n\n0 0 0\n0.5 0.5 0.1\n")
    write_file("CONTCAR", first + lattice + velocities + predictor)
    reason = "there is more than one block of velocities or positions after the atoms"
    expect run_command("known.jsonl headed.vasp spaced.vasp CONTCAR") == CommandResult {
      exit_code: 1,
      stdout: exact_match("CONTCAR (ClCs)", "CsCl", 2),
      stderr: """
        crystal-new: headed.vasp: read as a POSCAR: line 15: {reason}
        crystal-new: spaced.vasp: read as a POSCAR: line 15: {reason}
        crystal-new: 1 matched, 0 nearly matched, 0 with no match found, 2 unreadable

        """,
    }
  })
}

test "a CONTCAR may have a volume, a potential's name and selective Cartesian positions"
    with scenarios {
  with_tool(() => {
    write_file("known.jsonl", boxed("alloy", "4 5 6"))
    write_file(
      "CONTCAR",
      """
        alloy
        -120 cubic angstroms at 300 K
        2 0 0
        0 2.5 0
        0 0 3
        Li_sv Al Si
        1 1 1
        Selective dynamics
        Cartesian
        0 0 0 F F F
        0.8 0.75 0.6 T T T
        0.4 1.5 1.65 T T T

        """,
    )
    expect run_command("known.jsonl CONTCAR") == CommandResult {
      stdout: exact_match("CONTCAR (AlLiSi)", "alloy", 3),
      stderr: "crystal-new: 1 matched, 0 nearly matched, 0 with no match found\n",
    }
  })
}
