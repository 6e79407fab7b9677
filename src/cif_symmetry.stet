// Reads a block's symmetry operations, and refuses a block whose symmetry they don't give.
import ./cif_columns { find, value_at }
import ./cif_syntax { Block, Column }
import ./structures { Invalid }
import ./symmetry { Operation }

pub fn read_operations(block: Block) -> List<Operation> {
  listed = find(block, "_space_group_symop_operation_xyz")
    else find(block, "_symmetry_equiv_pos_as_xyz")
    else find(block, "_space_group_symop.operation_xyz")
    else find(block, "_symmetry_equiv.pos_as_xyz")

  operations: List<Operation> = if listed is some(column) {
    List.filled_by(column.values.size, row => symmetry.parse(value_at(column, row)))
  } else {
    [symmetry.identity]
  }

  if not symmetry.is_group(operations) {
    fail Invalid { reason: "the symmetry operations don't form a group" }
  }

  if operations.all(operation => operation.is_identity()) { check_has_no_symmetry(block) }

  operations
}

// Without its operations, a symmetric crystal would be missing most of its atoms. Magnetic and
// superspace operations are never read.
fn check_has_no_symmetry(block: Block) {
  for column in columns_where(block, gives_the_group) {
    for value in column.values {
      group = (value else continue).trim()
      if not is_p1(group) {
        fail Invalid { reason: "the space group is \"{group}\", but its operations aren't listed" }
      }
    }
  }

  if columns_where(block, is_magnetic_or_modulated).first() is some(column) {
    kind = "magnetic or modulated symmetry"
    fail Invalid { reason: "{column.tag} gives {kind}, but no ordinary operations are listed" }
  }
}

// `is_wanted` is given each tag in lower case.
fn columns_where(block: Block, is_wanted: fn(Str) -> Bool) -> List<Column> {
  block.columns.filter(column => is_wanted(column.tag.lower_ascii()))
}

// Whether it's a tag for the space group's name or number.
fn gives_the_group(tag: Str) -> Bool {
  older = tag.replace(".", "_")  // Newer dictionaries write a dot for one of the underscores.
  older.starts_with("_space_group_name_")
    or older.starts_with("_symmetry_space_group_name_")
    or older is "_space_group_it_number" | "_symmetry_int_tables_number"
}

fn is_magnetic_or_modulated(tag: Str) -> Bool {
  tag.contains("space_group") and ["magn", "ssg", "super"].any(word => tag.contains(word))
}

// C1^1 and C1.1 are its Schoenflies symbol.
fn is_p1(group: Str) -> Bool {
  symbol = group.words().list().join("").replace("_", "").upper_ascii()
  symbol is "" | "P1" | "C1^1" | "C1.1" or symbol.to_int() == 1
}
