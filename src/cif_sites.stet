// Reads a block's sites, as they're listed before any symmetry is applied.
import ./cif_columns { find, number_at, required, value_at, without_uncertainty }
import ./cif_syntax { Block, Column }
import ./disorder { ElementSet }
import ./elements { Element }
import ./structures { Atom, Coordinate, Invalid }

// A site with less than this is only partly occupied.
const full_occupancy = 0.99

const hydrogen: Element = 1

// The Bools say whether that's so of any site.
pub data Sites { listed: List<Atom>, is_partly_occupied: Bool, has_attached_hydrogens: Bool }

pub fn read_sites(block: Block) -> Sites {
  listed = read_atoms(block)
  occupancies = site_numbers(block, "_atom_site_occupancy")
  attached = site_numbers(block, "_atom_site_attached_hydrogens")
  Sites {
    listed,
    is_partly_occupied: occupancies.any(n => n < full_occupancy),
    has_attached_hydrogens: attached.any(n => n > 0.0),
  }
}

// The elements of the sites, and of what's attached to them.
pub fn Sites.elements(self) -> ElementSet {
  var present = disorder.elements_of(@listed)
  present[hydrogen] = present[hydrogen] or @has_attached_hydrogens
  present
}

// Finds a column that has a row for each site.
fn site_column(block: Block, tag: Str) -> read Column? {
  column = try find(block, tag)
  if column.loop_start != required(block, "_atom_site_fract_x").loop_start {
    fail Invalid { reason: "{tag} isn't in the same loop as _atom_site_fract_x" }
  }

  column
}

fn read_atoms(block: Block) -> List<Atom> {
  (xs, ys, zs) = (coordinates(block, "x"), coordinates(block, "y"), coordinates(block, "z"))
  names = site_column(block, "_atom_site_type_symbol")
    else site_column(block, "_atom_site_label")
    else fail Invalid { reason: "_atom_site_type_symbol and _atom_site_label are both missing" }

  List.filled_by(xs.size, row => {
    Atom { element: element_of(value_at(names, row)), x: xs[row], y: ys[row], z: zs[row] }
  })
}

fn coordinates(block: Block, axis: Str) -> List<Coordinate> {
  tag = "_atom_site_fract_{axis}"
  column = site_column(block, tag) else fail Invalid { reason: "{tag} is missing" }
  List.filled_by(column.values.size, row => {
    structures.parse_coordinate(without_uncertainty(value_at(column, row)))
  })
}

const letters = ascii_set_where(c => c.is_letter())

fn element_of(name: Str) -> Element {
  symbol = name[..name.bytes.skip(0, letters)]
  elements.from_symbol(if symbol == "D" { "H" } else { symbol })
    else fail Invalid { reason: "\"{name}\" doesn't name an element" }
}

// The numbers in a column that needn't be there, leaving out each `?` and `.`.
fn site_numbers(block: Block, tag: Str) -> List<F64> {
  column = site_column(block, tag) else return []
  var numbers = List<F64>()
  for row, value in column.values {
    if value is not none { numbers.push(number_at(column, row)) }
  }

  numbers
}
