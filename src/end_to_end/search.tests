// What the search finds, and how far it goes.
import server/scenarios { CommandResult, run_command, write_file }
import /src/main { with_tool }
import ./helpers { boxed, caesium_chloride, exact_match, report_on }

test "references that share a name are each listed" with scenarios {
  with_tool(() => {
    lines = caesium_chloride("CsCl", "4.2 4.2 4.2") + caesium_chloride("CsCl")
    write_file("known.jsonl", lines.trim_end())  // The last line needn't end.
    write_file("run.jsonl", caesium_chloride("run"))
    expect run_command("known.jsonl run.jsonl").stdout
      == exact_match("run (ClCs)", "CsCl", 2)
        + "  match with CsCl: atoms within 0.000 Å, strain 1.94%\n"
        + "    axes (a, b, c) -> (a, b, c), shift (0.0000, 0.0000, 0.0000), 2 pairs\n"
  })
}

// The prediction is too distorted to be divided, so the reference has to be doubled.
test "--max-repeat bounds the search" with scenarios {
  with_tool(() => {
    reference =
      boxed("known", "7.5 3.1 3.7", `["Cu",-0.0719,0,0],["Cu",0.2663,0,0],["Cu",0.6889,0,0]`)
    atoms = `["Cu",-0.0497,0,0],["Cu",0.1243,0,0],["Cu",0.3307,0,0],["Cu",0.4787,0,0],`
      + `["Cu",0.6229,0,0],["Cu",0.8271,0,0]`
    run = boxed("run", "15.0 3.1 3.7", atoms)
    expect report_on([reference], [run], "--max-repeat 1")
      == "run (Cu): no match found (compared with 1 reference)\n"
    expect report_on([reference], [run], each("--max-repeat 2", ""))
      .starts_with("run (Cu): near match\n")
  })
}

// Its hydrogen atoms are 1 Å apart along a chain.
fn hydride(name: Str, lanthanum: F64) -> Text {
  hydrogen =
    `["H",0,0.3,0.4],["H",0.25,0.3,0.4],["H",0.5,0.3,0.4],["H",0.75,0.3,0.4],` + `["H",0.3,0.7,0.2]`
  boxed(name, "4 4.6 5.3", "[\"La\",{lanthanum},0,0],{hydrogen}")
}

test "a hydride whose metal has moved is found, however it's written" with scenarios {
  with_tool(() => {
    atoms = `["H",0.4,0.9,0.5],["H",0.85,0.5,0.7],["H",0.6,0.5,0.7],["H",0.35,0.5,0.7],`
      + `["H",0.1,0.5,0.7],["La",0.24,0.2,0.3]`
    rewritten = boxed("rewritten", "4 4.6 5.3", atoms)
    write_file("known.jsonl", hydride("known", 0.0))
    write_file("runs.jsonl", hydride("moved", 0.14) + rewritten + hydride("too far", 0.16))
    expect run_command("known.jsonl runs.jsonl") == CommandResult {
      stdout: """
        moved (H5La): near match
          near match with known: atoms within 0.280 Å, strain 0.00%
            axes (a, b, c) -> (a, b, c), shift (-0.0700, 0.0000, 0.0000), 6 pairs
        rewritten (H5La): near match
          near match with known: atoms within 0.280 Å, strain 0.00%
            axes (a, b, c) -> (a, b, c), shift (-0.1700, -0.2000, -0.3000), 6 pairs
        too far (H5La): no match found (compared with 1 reference)

        """,
      stderr: "crystal-new: 0 matched, 2 nearly matched, 1 with no match found\n",
    }
  })
}

test "a hydride whose metal has moved matches at a looser tolerance" with scenarios {
  with_tool(() => {
    expect report_on([hydride("known", 0.0)], [hydride("moved", 0.14)], "--tolerance 0.3") == """
      moved (H5La): match
        match with known: atoms within 0.280 Å, strain 0.00%
          axes (a, b, c) -> (a, b, c), shift (-0.0700, 0.0000, 0.0000), 6 pairs

      """
  })
}

test "a search that was cut short says so, in its entry and in the summary" with scenarios {
  with_tool(() => {
    needle = boxed("needle", "2 2 2000", `["C",0,0,0],["O",0,0,0.1]`)
    write_file("one.jsonl", needle)
    write_file("other.jsonl", needle.replace("0.1", "0.2"))
    expect run_command("one.jsonl other.jsonl") == CommandResult {
      stdout: """
        needle (CO): no match found (compared with 1 reference)
          the search was cut short: some cells fit together in too many ways to try

        """,
      stderr: "crystal-new: 0 matched, 0 nearly matched, 1 with no match found, 1 cut short\n",
    }
  })
}
