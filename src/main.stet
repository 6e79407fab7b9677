// crystal-new REFERENCE PREDICTED...
//
// Says which predicted crystal structures are already in a reference collection.
import cli
import io
import printf
import ./inputs { Batch, Role }
import ./json_report
import ./screening { Screening }
import ./settings { Settings }
import ./structures { Structure }
import ./text_report
import ./transformations { Tolerance }

// Matches predicted crystal structures against a known collection.
data Options {
  reference: cli.File,  // the known collection: a CIF, JSON Lines, a POSCAR or a folder of those
  predicted: Files,  // the structures to look for in it
  tolerance: Distance = 0.1,  // how far an atom may be from its partner, in Å
  strain: Percent = 3.0,  // how much a cell may stretch in any direction, in percent
  near: Factor = 3.0,  // a near match is within this many times both of those
  max_repeat: Repeat = 8,  // how many of one crystal's smallest cells may make up the other's
  rescale: Bool,  // first scale each structure to each reference's volume per atom
  pairs: Bool,  // list which atom is paired with which
  json: Bool,  // print a line of JSON for each structure, with its pairs
}

type Files = List<cli.File> where it.size > 0

// Beyond these, atoms would pair with any neighbor, and the search would take hours to say so.
type Distance = F64 where 0.001 <= it <= 1.0, "must be from 0.001 to 1"
type Percent = F64 where 0.01 <= it <= 10.0, "must be from 0.01 to 10"
type Factor = F64 where 1.0 <= it <= 4.0, "must be from 1 to 4"
type Repeat = Int where 1 <= it <= 64

Options is cli.Cli {
  reference as "REFERENCE"
  predicted as "PREDICTED"
  tolerance as "--tolerance ANGSTROMS"
  strain as "--strain PERCENT"
  near as "--near FACTOR"
}

fn Options.settings(self) -> Settings {
  close = Tolerance { distance: @tolerance, strain: @strain / 100.0 }
  near = Tolerance { distance: close.distance * @near, strain: close.strain * @near }
  Settings { close, near, max_repeat: @max_repeat, rescales: @rescale }
}

fn tell(message: Str) {
  io.print_error("crystal-new: {printf.replace_control_chars(message)}")
}

fn read_all(files: [cli.File], role: Role) -> Batch {
  claim result.role == role and result.size() >= files.size

  var batch = Batch.new(role)
  for file in files { batch.add(file.path(), file.text()) }
  for problem in batch.problems { tell(problem) }
  batch
}

fn entry(predicted: Structure, screening: Screening, options: Options) -> Text {
  if options.json {
    json_report.entry(predicted, screening)
  } else {
    text_report.entry(predicted, screening, options.pairs)
  }
}

fn print_report(predicted: [Structure], screenings: [Screening], options: Options) {
  require screenings.size == predicted.size

  // Each prediction is printed once, in order, with its own screening.
  claim if succeeds {
    io.printed() == range_list(0, predicted.size)
      .flat_map(at => entry(predicted[at], screenings[at], options).bytes)
  }

  io.with_stdout(
    add => for at in 0..predicted.size { add(entry(predicted[at], screenings[at], options)) }
  )
}

fn main() -> u8 {
  // Nothing is screened against a collection that's empty, or that had a problem.
  claim before screening.screen(_, known, _, set_aside) {
    known.size + set_aside.size > 0 and any read_all(_, _) returned batch {
      batch.problems.is_empty()
        and identical(batch.structures, known)
        and identical(batch.set_aside, set_aside)
    }
  }

  // The screening is given the limits that were asked for.
  claim before screening.screen(_, _, settings, _) {
    last cli.read<Options> returned asked
      and settings.max_repeat == asked.max_repeat
      and settings.rescales == asked.rescale
      and identical(settings.close.distance, asked.tolerance)
      and identical(settings.close.strain, asked.strain / 100.0)
      and identical(settings.near.distance, asked.tolerance * asked.near)
      and identical(settings.near.strain, asked.strain / 100.0 * asked.near)
  }

  // What's printed is the screening of all the predictions that were read.
  claim before print_report(printed, results, _) {
    last read_all returned batch
      and batch.set_aside.is_empty()
      and identical(batch.structures, printed)
      and any screening.screen(screened, _, _, _) returned found {
        identical(screened, printed) and identical(found, results)
      }
  }

  // Once anything is read, the exit code is 0 only if all of it could be, and the report was
  // written.
  claim if result == 0 {
    every read_all(_, _) returned batch { batch.problems.is_empty() }
      and (read_all never called or print_report returned _)
  }

  options = cli.read<Options>("crystal-new") catch e { return cli.report(e) }

  // A reference that went missing would make a known crystal look new.
  references = read_all([options.reference], :collection)
  if not references.problems.is_empty() {
    tell("nothing was screened, because the reference collection can't all be read")
    return 2
  }

  predicted = read_all(options.predicted, :predictions)
  screenings = screening.screen(
    predicted.structures,
    references.structures,
    options.settings(),
    references.set_aside,
  )
  print_report(predicted.structures, screenings, options) catch e {
    tell("the report is incomplete: {e}")
    return 3
  }

  if not references.set_aside.is_empty() {
    tell("disordered references set aside: {references.set_aside.size}")
  }

  tell(text_report.summary(screenings, predicted.problems.size))
  if predicted.problems.is_empty() { 0 } else { 1 }
}
