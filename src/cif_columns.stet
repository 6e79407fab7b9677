// Finds a block's columns by their tags, in any case, and reads their values.
import ./cif_syntax { Block, Column }
import ./structures { Invalid }

pub fn find(block: Block, tag: Str) -> read Column? {
  if block.columns.count(column => column.tag.bytes.equals_no_case_ascii(tag)) > 1 {
    fail Invalid { reason: "{tag} is given more than once" }
  }

  block.columns.first_where(column => column.tag.bytes.equals_no_case_ascii(tag))
}

pub fn required(block: Block, tag: Str) -> read Column {
  find(block, tag) else fail Invalid { reason: "{tag} is missing" }
}

pub fn value_at(column: Column, row: Int) -> Str {
  (column.values[row] else fail Invalid { reason: "a value of {column.tag} is missing" }).trim()
}

// Leaves off an uncertainty, such as the "(2)" of "5.640(2)".
pub fn without_uncertainty(text: Str) -> Str {
  (number, some(rest)) = text.cut('(') else return text
  digits = rest.strip_suffix(")") else return text
  if digits.is_empty() or not digits.bytes.all(c => c.is_digit()) { text } else { number }
}

pub fn number_at(column: Column, row: Int) -> F64 {
  text = value_at(column, row)
  without_uncertainty(text).to_float()
    else fail Invalid { reason: "{column.tag}: \"{text}\" isn't a number" }
}
