// Splits a CIF 1.1 file into its data blocks, and each of those into tags and their values.
import scan { Scanner }

// A tag and its values. A value is none if it's `?` or `.`, without quotes.
pub data Column {
  tag: Str,
  loop_start: Int?,  // The first column of its loop, or none if it stands alone.
  values: List<Str?>,
}

pub data Block {
  name: Str?,  // None for whatever comes before the first `data_`.
  columns: List<Column> = [],
  texts: List<Str> = [],         // Its values between `;` lines, even those with no tag.
  flaw: Text? = none,            // Why it isn't well formed.
  takes_the_rest: Bool = false,  // It has a text that never ends.
}

type Token =
  | heading(Str)
  | loop_start
  | tag(Str)
  | value(Str?, is_text: Bool)
  | reserved(Str)
  | open_quote
  | open_text
  | end

// `token` is the next one to be dealt with, and `block` is the one that's being read.
type Reader { scanner: Scanner, token: Token = :end, block: Block = Block { name: none } }

const blanks = ascii_set(" \t\r\n")
const spaces = ascii_set(" \t")
pub const line_ends = ascii_set("\r\n")

// A flaw spoils only the block that it's in.
pub fn blocks(text: Str) -> List<Block> {
  var reader = Reader { scanner: scan.new(text.trim_prefix("\u{FEFF}")) }
  var all = List<Block>()
  reader.advance()
  loop {
    token = reader.token
    reader.advance()
    match token {
      :heading(name) => all.push(replace(edit reader.block, Block { name }))
      :tag(tag) => reader.read_single(tag)
      :loop_start => reader.read_loop()
      :value(value, _) => reader.spoil("the value \"{value else "?"}\" has no tag")
      :reserved(word) => reader.spoil("\"{word}\" doesn't belong in a data block")
      :open_quote => reader.spoil("a quote isn't closed on its line")
      :open_text => {
        reader.block.flaw =
          "a text that starts with \";\" never ends, and takes the rest of the file"
        reader.block.takes_the_rest = true
      }
      :end => break
    }
  }

  all.push(reader.block)
  all
}

fn Reader.advance(edit self) {
  if @token is :value(some(text), true) { @block.texts.push(text) }
  @token = next_token(edit @scanner)
}

// The first flaw is kept, since the others often follow from it.
fn Reader.spoil(edit self, flaw: Str) {
  if @block.flaw is none { @block.flaw = flaw }
}

fn Reader.read_single(edit self, tag: Str) {
  from tag

  var column = Column { tag, loop_start: none, values: [] }
  if @token is :value(value, _) {
    column.values.push(value)
    @advance()
  } else if @token is not :open_quote {
    @spoil("{tag} has no value")
  }

  @block.columns.push(column)
}

fn Reader.read_loop(edit self) {
  var columns = List<Column>()
  while @token is :tag(tag) {
    columns.push(Column { tag, loop_start: @block.columns.size, values: [] })
    @advance()
  }

  if columns.is_empty() { return @spoil("a loop has no tags") }

  var count = 0
  while @token is :value(value, _) {
    columns[count % columns.size].values.push(value)
    count += 1
    @advance()
  }

  if (count == 0 or count % columns.size != 0) and @token is not :open_quote {
    @spoil("the loop of {columns[0].tag} is unfinished")
  }

  @block.columns.append(columns)
}

fn next_token(edit scanner: Scanner) -> Token {
  scanner.skip_while(blanks)
  while scanner.peek_byte() == '#' {
    _ = scanner.eat_until_one_of(line_ends)
    scanner.skip_while(blanks)
  }

  match scanner.peek_byte() {
    none => :end
    some('\'') => quoted(edit scanner, "'")
    some('"') => quoted(edit scanner, "\"")
    some(';') if is_at_line_start(scanner) => text_field(edit scanner)
    else => bare(scanner.eat_until_one_of(blanks))
  }
}

fn is_at_line_start(scanner: Scanner) -> Bool {
  scanner.offset() == 0 or line_ends.has(scanner.text[scanner.offset() - 1])
}

// A quote only closes a value if a blank follows it.
fn quoted(edit scanner: Scanner, quote: Str) -> Token {
  start = scanner.offset()
  loop {
    _ = scanner.eat_until_one_of(blanks)
    so_far = scanner.text_since(start)
    if so_far[1..].strip_suffix(quote) is some(value) { return :value(value, is_text: false) }
    scanner.skip_while(spaces)
    next = scanner.peek_byte() else return :open_quote
    if line_ends.has(next) { return :open_quote }
  }
}

fn text_field(edit scanner: Scanner) -> Token {
  _ = scanner.eat(";")
  start = scanner.offset()
  loop {
    _ = scanner.eat_until(';')
    (value, is_closing) = (scanner.text_since(start), is_at_line_start(scanner))
    if not scanner.eat(";") { return :open_text }
    if is_closing { return :value(value, is_text: true) }
  }
}

fn bare(word: Str) -> Token {
  if word.starts_with("_") { return :tag(word) }
  if word == "?" or word == "." { return :value(none, is_text: false) }
  if not word.has('_') { return :value(word, is_text: false) }

  match word.lower_ascii().cut('_') {
    ("data", _) => :heading(word["data_".size..])
    ("loop", some("")) => :loop_start
    ("save", _) | ("global", some("")) | ("stop", some("")) => :reserved(word)
    else => :value(word, is_text: false)
  }
}
