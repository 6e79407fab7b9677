// Reads the structures in the files that the user named.
import io
import parallel
import ./json_line
import ./structures { Structure }

// Whatever can't be read is listed in `problems`, with where it is and why.
pub data Batch { structures: List<Structure> = [], problems: List<Text> = [] }

pub fn Batch.add_file(edit self, path: Path, name: Str) {
  contents = io.read(path) catch e {
    @problems.push(e.unquoted())
    return
  }

  @add_json_lines(contents, name)
}

type Parsed = blank | valid(Structure) | invalid(Text)

fn Batch.add_json_lines(edit self, contents: [u8], name: Str) {
  lines = contents.split('\n').list()
  for at, parsed in take parallel.map(lines, line => parse_line(line)) {
    match take parsed {
      :blank => {}
      :valid(structure) => @structures.push(structure)
      :invalid(reason) => @problems.push("{name}:{at + 1}: {reason}")
    }
  }
}

fn parse_line(line: [u8]) -> Parsed {
  if line.trim().is_empty() { return :blank }
  :valid(json_line.parse(line) catch e { return :invalid(e.reason) })
}
