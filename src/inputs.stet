// Reads the structures in the files and folders that the user named.
import cores
import io
import parallel
import ./cif
import ./cif_skipping { is_skipped }
import ./cif_syntax { Block }
import ./disorder { Disordered }
import ./json_line
import ./poscar
import ./structures { Invalid, Structure }

pub type Role = collection | predictions

// Whatever can't be read is listed in `problems`, with where it is and why. A disordered prediction
// is a problem too, but a disordered reference is set aside.
pub type Batch {
  pub readonly role: Role,
  pub readonly structures: List<Structure> = [],
  pub readonly set_aside: List<Disordered> = [],
  pub readonly problems: List<Text> = [],
}
  claim @role == :collection or @set_aside.is_empty()

pub fn Batch.new(role: Role) -> Batch { Batch { role } }

// A folder stands for everything in it that isn't hidden. Nothing is skipped for its name's sake,
// since a structure in a format that can't be read has to be reported.
pub fn Batch.add(edit self, path: Path, name: Str) {
  // Whatever is named gives a crystal or a problem.
  claim @size() > (old self).size()

  found = io.stat(path) catch e { return @problems.push(e.unquoted()) }
  if found?.kind is not some(:folder) { return @add_file(path, name) }

  entries = io.list_names(path) catch e { return @problems.push(e.unquoted()) }
  shown = entries.filter(entry => not entry.starts_with("."))
  if shown.is_empty() {
    return @problems.push("{name}: the folder is empty, or has only hidden files")
  }

  role = @role
  parts =
    cores.map(shown, entry => read_file("{path}/{entry}", "{name.trim_suffix("/")}/{entry}", role))

  for at, part in take parts {
    invariant @role == role and @size() >= (old self).size() + at

    @append(part)
  }
}

fn read_file(path: Path, name: Str, role: Role) -> Batch {
  claim result.role == role and result.size() > 0

  var batch = Batch { role }
  batch.add_file(path, name)
  batch
}

fn Batch.append(edit self, take part: Batch) {
  require part.role == @role
  claim @size() == (old self).size() + (old part).size()

  @structures.append(take part.structures)
  @set_aside.append(take part.set_aside)
  @problems.append(take part.problems)
}

fn Batch.add_file(edit self, path: Path, name: Str) {
  // Every file gives a crystal or a problem, and only JSON Lines or CIF gives more than one.
  claim @size() > (old self).size()
  claim @size() == (old self).size() + 1 or Batch.add_json_lines called or Batch.add_cif called

  contents = io.read(path) catch e { return @problems.push(e.unquoted()) }

  if name.bytes.ends_with_no_case_ascii(".cif") {
    return @add_cif(cif_syntax.blocks(contents.utf8_lossy()), name)
  }

  // A pipe's name says nothing of its format.
  if name.ends_with(".jsonl") or contents.trim_start().starts_with("\{") {
    return @add_json_lines(contents, name)
  }

  structure = poscar.parse(contents.utf8_lossy(), name) catch e {
    return @problems.push("{name}: read as a POSCAR: {e.reason}")
  }

  @structures.push(structure)
}

type Parsed = blank | valid(Structure) | invalid(Text)

fn Batch.add_json_lines(edit self, contents: [u8], name: Str) {
  // Each line that isn't blank gives a structure or a problem, and it's a problem if none does.
  claim @size()
    == (old self).size() + max(1, contents.parts('\n').count(line => not line.trim().is_empty()))

  lines = contents.split('\n').list()
  if lines.all(line => line.trim().is_empty()) {
    return @problems.push("{name}: the file is empty, or has only blank lines")
  }

  for at, parsed in take parallel.map(lines, line => parse_line(line)) {
    invariant @size() == (old self).size() + lines[..at].count(line => not line.trim().is_empty())

    match take parsed {
      :blank => {}
      :valid(structure) => @structures.push(structure)
      :invalid(reason) => @problems.push("{name}:{at + 1}: {reason}")
    }
  }
}

type ParsedBlock = valid(Structure) | disordered(Disordered) | invalid(Text)

fn Batch.add_cif(edit self, take blocks: List<Block>, name: Str) {
  // Each block that isn't skipped gives a crystal or a problem, and it's a problem if none does.
  claim @size() == (old self).size() + max(1, (old blocks).count(block => not is_skipped(block)))

  blocks.retain(block => not is_skipped(block))
  if blocks.is_empty() {
    return @problems.push("{name}: the file has no data block with a crystal")
  }

  for at, parsed in take parallel.map(blocks, block => parse_block(block, name)) {
    invariant @size() == (old self).size() + at

    match take parsed {
      :valid(structure) => @structures.push(structure)
      :disordered(crystal) if @role == :collection => @set_aside.push(crystal)
      :disordered(crystal) => @problems.push("{crystal.name}: it is disordered: {crystal.reason}")
      :invalid(problem) => @problems.push(problem)
    }
  }
}

pub spec fn Batch.size(self) -> Int { @structures.size + @set_aside.size + @problems.size }

fn parse_line(line: [u8]) -> Parsed {
  claim (result is :blank) == line.trim().is_empty()

  if line.trim().is_empty() { return :blank }
  :valid(json_line.parse(line) catch e { return :invalid(e.reason) })
}

fn parse_block(block: Block, file_name: Str) -> ParsedBlock {
  name = if block.name is some(own) { "{file_name}:{own}" } else { "{file_name}" }
  structure = cif.parse(block, name) catch e {
    return match e {
      Disordered(crystal) => :disordered(crystal)
      Invalid(invalid) => :invalid("{name}: {invalid.reason}")
    }
  }

  :valid(structure)
}
