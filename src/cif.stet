// Reads the crystal in a data block of a CIF.
import ./cif_cell
import ./cif_columns { find, number_at, required, value_at, without_uncertainty }
import ./cif_skipping { Sign }
import ./cif_symmetry
import ./cif_syntax { Block, Column }
import ./disorder { Disordered }
import ./elements { Element }
import ./expansion
import ./structures { Atom, Coordinate, Invalid, Structure }

// A site with less than this is only partly occupied.
const full_occupancy = 0.99

const hydrogen: Element = 1

// Fails with Disordered only if there's nothing else wrong with the block.
pub fn parse(block: Block, name: Str) -> Structure {
  if block.flaw is some(flaw) {
    if cif_skipping.sign_of_a_crystal(block) != Sign.tag_in_a_text { fail Invalid { reason: flaw } }
    fail Invalid { reason: "{flaw}, and a text with no closing \";\" may have swallowed a crystal" }
  }

  if block.name is none {
    fail Invalid { reason: "a crystal comes before the first data_ line" }
  }

  cell = cif_cell.read_cell(block)
  sites = read_sites(block)
  is_partly_occupied = site_numbers(block, "_atom_site_occupancy").any(n => n < full_occupancy)
  has_attached = site_numbers(block, "_atom_site_attached_hydrogens").any(n => n > 0.0)
  expanded = expansion.atoms(cell, sites, cif_symmetry.read_operations(block))
  if expanded is some(atoms) and not is_partly_occupied and not has_attached {
    return Structure.new(name, cell, atoms)
  }

  var present = disorder.elements_of(sites)
  if has_attached { present[hydrogen] = true }
  fail Disordered {
    name,
    elements: present,
    reason: if is_partly_occupied {
      "a site is partly occupied"
    } else if expanded is none {
      "two atoms are within 0.5 Å"
    } else {
      "a site has attached hydrogens with no positions"
    },
  }
}

// Finds a column that has a row for each site.
fn site_column(block: Block, tag: Str) -> read Column? {
  column = try find(block, tag)
  if column.loop_start != required(block, "_atom_site_fract_x").loop_start {
    fail Invalid { reason: "{tag} isn't in the same loop as _atom_site_fract_x" }
  }

  column
}

fn read_sites(block: Block) -> List<Atom> {
  (xs, ys, zs) = (coordinates(block, "x"), coordinates(block, "y"), coordinates(block, "z"))
  names = site_column(block, "_atom_site_type_symbol")
    else site_column(block, "_atom_site_label")
    else fail Invalid { reason: "_atom_site_type_symbol and _atom_site_label are both missing" }

  List.filled_by(xs.size, row => {
    Atom { element: element_of(value_at(names, row)), x: xs[row], y: ys[row], z: zs[row] }
  })
}

fn coordinates(block: Block, axis: Str) -> List<Coordinate> {
  tag = "_atom_site_fract_{axis}"
  column = site_column(block, tag) else fail Invalid { reason: "{tag} is missing" }
  List.filled_by(column.values.size, row => {
    structures.parse_coordinate(without_uncertainty(value_at(column, row)))
  })
}

const letters = ascii_set_where(c => c.is_letter())

fn element_of(name: Str) -> Element {
  symbol = name[..name.bytes.skip(0, letters)]
  elements.from_symbol(if symbol == "D" { "H" } else { symbol })
    else fail Invalid { reason: "\"{name}\" doesn't name an element" }
}

// The numbers in a column that needn't be there, leaving out each `?` and `.`.
fn site_numbers(block: Block, tag: Str) -> List<F64> {
  column = site_column(block, tag) else return []
  var numbers = List<F64>()
  for row, value in column.values {
    if value is not none { numbers.push(number_at(column, row)) }
  }

  numbers
}
