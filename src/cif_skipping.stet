// Decides which of a CIF's blocks are skipped, such as those that only describe a paper.
import ./cif_syntax { Block }

// Why a block has to be read or reported.
pub type Sign =
  | own_tag        // It has a tag for a cell or a site.
  | endless_text   // A text that never ends may have swallowed crystals.
  | tag_in_a_text  // It's damaged, and a line of one of its texts begins with such a tag.

pub fn is_skipped(block: Block) -> Bool { sign_of_a_crystal(block) is none }

// Returns the first that applies.
pub fn sign_of_a_crystal(block: Block) -> Sign? {
  if block.columns.any(column => starts_with_crystal_tag(column.tag)) { return :own_tag }
  if block.takes_the_rest { return :endless_text }

  // A text that lacks its closing `;` runs on to where the next one opens. What that one holds is
  // then out of place, which damages the block.
  if block.flaw is not none and block.texts.any(text => has_crystal_tag(text)) {
    return :tag_in_a_text
  }

  none
}

fn has_crystal_tag(text: Str) -> Bool {
  text.split_in(cif_syntax.line_ends).any(line => starts_with_crystal_tag(line.trim_start()))
}

fn starts_with_crystal_tag(text: Str) -> Bool {
  ["_cell", "_atom_site"].any(prefix => text.bytes.starts_with_no_case_ascii(prefix))
}
