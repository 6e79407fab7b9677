// Reads the crystal in a data block of a CIF.
import ./cif_cell
import ./cif_sites { Sites }
import ./cif_skipping { Sign }
import ./cif_symmetry
import ./cif_syntax { Block }
import ./disorder { Disordered }
import ./expansion
import ./merging
import ./structures { Invalid, Structure }

// Fails with Disordered only if there's nothing else wrong with the block.
pub fn parse(block: Block, name: Str) -> Structure {
  if block.flaw is some(flaw) {
    if cif_skipping.sign_of_a_crystal(block) != Sign.tag_in_a_text { fail Invalid { reason: flaw } }
    fail Invalid { reason: "{flaw}, and a text with no closing \";\" may have swallowed a crystal" }
  }

  if block.name is none {
    fail Invalid { reason: "a crystal comes before the first data_ line" }
  }

  cell = cif_cell.read_cell(block)
  sites = cif_sites.read_sites(block)
  expanded = expansion.atoms(cell, sites.listed, cif_symmetry.read_operations(block))
  if sites.is_partly_occupied { fail disordered(name, sites, "a site is partly occupied") }
  atoms = expanded else fail disordered(name, sites, "two atoms are within {merging.too_close} Å")
  if sites.has_attached_hydrogens {
    fail disordered(name, sites, "a site has attached hydrogens with no positions")
  }

  Structure.new(name, cell, atoms)
}

fn disordered(name: Str, sites: Sites, reason: Str) -> Disordered {
  Disordered { name, elements: sites.elements(), reason }
}
