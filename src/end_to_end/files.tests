// Files and folders, and what happens when they can't all be read.
import server/scenarios { CommandResult, main_host, run_command, write_file }
import /src/main { example_known, example_predicted, with_examples, with_tool }
import ./helpers {
  alloy_cell, alloy_sites, boxed, caesium_chloride, cif_block, exact_match, site_tags,
}

const copper = "fcc\n3.63\n0 .5 .5\n.5 0 .5\n.5 .5 0\nCu\n1\nDirect\n0.3 0.1 0.2\n"

test "a folder may mix formats, and what isn't a structure is reported" with scenarios {
  with_examples(() => {
    write_file("runs/CONTCAR", copper)
    write_file("runs/more", example_predicted)
    write_file("runs/.hidden", "skipped")
    write_file("runs/quartz.txt", "data_quartz\n_cell_length_a 4.9 4.9\n")
    write_file("runs/deeper/POSCAR", copper)
    result = run_command("known.jsonl runs/")
    expect result.exit_code == 1 and result.stdout.starts_with("runs/CONTCAR (Cu): match\n")
    expect result.stderr.contains("deeper")
      and result.stderr.contains("runs/quartz.txt: read as a POSCAR: line 2")
    expect result.stderr.ends_with(
      "2 matched, 1 nearly matched, 2 with no match found, 2 unreadable\n"
    )
  })
}

test "the collection may be a folder" with scenarios {
  with_examples(() => {
    write_file("known/copper.vasp", copper)
    expect run_command("known known.jsonl").stdout.contains("  match with known/copper.vasp: ")
  })
}

test "a prediction that can't be read is reported, and the rest are screened" with scenarios {
  with_examples(() => {
    write_file("mixed.jsonl", concat(["\n", example_predicted.replace(`"Cs"`, `"Xx"`)]))
    result = run_command("known.jsonl mixed.jsonl missing.jsonl")
    expect result.exit_code == 1
      and result.stdout.contains("run-3")
      and not result.stdout.contains("run-4")
    expect result.stderr == """
      crystal-new: mixed.jsonl:5: "Xx" isn't an element
      crystal-new: missing.jsonl: no such file or folder
      crystal-new: 1 matched, 1 nearly matched, 1 with no match found, 2 unreadable

      """
  })
}

test "an empty file or folder of predictions is unreadable, and the rest are screened"
    with scenarios {
  with_tool(() => {
    write_file("known.jsonl", caesium_chloride("CsCl"))
    write_file("blank.jsonl", "\n  \n")
    write_file("runs/.keep", "")
    write_file("run.jsonl", caesium_chloride("run"))
    expect run_command("known.jsonl blank.jsonl runs run.jsonl") == CommandResult {
      exit_code: 1,
      stdout: exact_match("run (ClCs)", "CsCl", 2),
      stderr: """
        crystal-new: blank.jsonl: the file is empty, or has only blank lines
        crystal-new: runs: the folder is empty, or has only hidden files
        crystal-new: 1 matched, 0 nearly matched, 0 with no match found, 2 unreadable

        """,
    }
  })
}

test "nothing is called new against a damaged or empty collection" with scenarios {
  with_examples(() => {
    write_file("bad.jsonl", each(example_known[..example_known.size - 9], "".bytes))
    result = run_command("bad.jsonl predicted.jsonl")
    expect result.exit_code == 2 and result.stdout == ""
    expect result.stderr.contains("nothing was screened")
  })
}

test "an empty file in the collection's folder stops the screening" with scenarios {
  with_tool(() => {
    write_file("known/halides.jsonl", caesium_chloride("CsCl"))
    write_file("known/oxides.jsonl", "")
    write_file("run.jsonl", caesium_chloride("CsCl"))
    expect run_command("known run.jsonl") == CommandResult {
      exit_code: 2,
      stderr: """
        crystal-new: known/oxides.jsonl: the file is empty, or has only blank lines
        crystal-new: nothing was screened, because the reference collection can't all be read

        """,
    }
  })
}

test "a folder or a file that's denied is reported" with scenarios {
  with_examples(() => {
    write_file("runs/CONTCAR", copper)
    denied = each("runs", "runs/CONTCAR")
    main_host().edit_disk(disk => { disk.denied = [denied] })
    as_prediction = run_command("known.jsonl runs")
    expect as_prediction.exit_code == 1 and as_prediction.stderr.ends_with(", 1 unreadable\n")
    as_collection = run_command("runs predicted.jsonl")
    expect as_collection.exit_code == 2 and as_collection.stdout == ""
    expect as_collection.stderr.contains("can't all be read")
  })
}

// Standard error can fail too, so only the exit code is sure to say that something is missing.
test "a failed read or write never makes a known crystal new, or goes unsaid" with scenarios {
  with_tool(() => {
    for name in ["known/a", "runs/a", "runs/b"] { write_file(name, copper) }
    write_file("known/b", copper.replace("Cu", "Ag"))
    (first, second) = (run_command("known runs/a").stdout, run_command("known runs/b").stdout)
    result = simulate(except: [:crash, :power_loss], () => run_command("known runs"))
    match result.exit_code {
      0 => expect result.stdout == first + second
      1 => expect result.stdout == first or result.stdout == second or result.stdout == ""
      2 => expect result.stdout == ""
      else => {
        // A flush can fail after the whole report has got through.
        expect result.exit_code == 3
        expect (first + second).starts_with(result.stdout) or second.starts_with(result.stdout)
      }
    }
  })
}

test "a file's format goes by its name in any case, and otherwise by how it starts" with scenarios {
  with_tool(() => {
    write_file("known/ALLOY.CIF", cif_block("alloy", alloy_cell) + site_tags + alloy_sites)
    write_file("known/.notes", "not a crystal\n")
    write_file("runs/a.Cif", cif_block("first", alloy_cell) + site_tags + alloy_sites)
    write_file("runs/b", boxed("second", "4 5 6"))
    write_file("runs/c/POSCAR", copper)
    result = run_command("known runs/")
    expect result.exit_code == 1
    expect result.stdout
      == exact_match("runs/a.Cif:first (AlLiSi)", "known/ALLOY.CIF:alloy", 3)
        + exact_match("second (AlLiSi)", "known/ALLOY.CIF:alloy", 3)
    expect result.stderr.ends_with(
      "2 matched, 0 nearly matched, 0 with no match found, 1 unreadable\n"
    )
  })
}
