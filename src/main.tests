// These tests run the real main on a simulated machine, for its options and its report. Those of
// each other subject have a file in end_to_end/.
import server/scenarios { CommandResult, run_command, write_file }

pub const example_known: [u8] = embed "../examples/known.jsonl"
pub const example_predicted: [u8] = embed "../examples/predicted.jsonl"

// The machine starts with no files.
pub fn with_tool(scene: fn()) { scenarios.run(main, autostart: false, scene) }

// The machine starts with README.md's known.jsonl and predicted.jsonl.
pub fn with_examples(scene: fn()) {
  with_tool(() => {
    write_file("known.jsonl", example_known)
    write_file("predicted.jsonl", example_predicted)
    scene()
  })
}

// The line of the report that starts with this name.
fn verdict_line(arguments: Str, name: Str) -> Text {
  report = run_command("known.jsonl predicted.jsonl {arguments}").stdout
  "{report.lines().first_where(line => line.starts_with(name)) else "none"}"
}

test "the examples give a match, a near match and two with none" with scenarios {
  with_examples(() => {
    expect run_command("known.jsonl predicted.jsonl") == CommandResult {
      stdout: """
        run-1 (ClNa): match
          match with rock salt: atoms within 0.011 Å, strain 0.89%
            axes (a, b, c) -> (a-b+c, -a+b+c, -a-b+c), shift (-0.1000, 0.0000, 0.4980), 8 pairs
        run-2 (BaO3Ti): near match
          near match with cubic perovskite: atoms within 0.140 Å, strain 5.00%
            axes (a, b, c) -> (a, b, c), shift (0.0000, 0.0000, 0.0050), 5 pairs
        run-3 (Cu): no match found (compared with 1 reference)
        run-4 (ClCs): no match found (no reference has this composition)

        """,
      stderr: "crystal-new: 1 matched, 1 nearly matched, 2 with no match found\n",
    }
  })
}

test "options move the lines between verdicts" with scenarios {
  with_examples(() => {
    expect verdict_line("--tolerance 0.15 --strain 5", "run-2") == "run-2 (BaO3Ti): match"
    expect verdict_line("--tolerance 0.15", "run-2") == "run-2 (BaO3Ti): near match"
    expect verdict_line("--strain 5", "run-2") == "run-2 (BaO3Ti): near match"
    expect verdict_line("--near 1", "run-2")
      == "run-2 (BaO3Ti): no match found (compared with 1 reference)"
    expect verdict_line("--strain 0.1", "run-1")
      == "run-1 (ClNa): no match found (no reference of this composition is close in volume per atom)"
    expect verdict_line("--pairs", "      Ti") == "      Ti 1 -> 1"
    expect run_command("known.jsonl predicted.jsonl --tolerance 0").exit_code == 2
    expect run_command("known.jsonl").exit_code == 2
  })
}

test "a name can't forge a line of the report" with scenarios {
  with_examples(() => {
    write_file("odd.jsonl", example_predicted.replace("run-4", `x\nrun-5`))
    expect run_command("known.jsonl odd.jsonl").stdout.contains("x\u{FFFD}run-5 (ClCs)")
  })
}

test "--json gives a line for each prediction" with scenarios {
  with_examples(() => {
    report = run_command("known.jsonl predicted.jsonl --json").stdout
    lines = report.lines()
    expect lines.size == 4 and lines[0].contains(`"verdict":"match"`)
    expect lines[1].contains(`"reference":"cubic perovskite","verdict":"near match"`)
    expect lines[2]
      == `{"id":"run-3","formula":"Cu","verdict":"no match found","same_composition":1,"compared":1,"search_complete":true,"findings":[],"disordered":[]}`
  })
}
