// Writes out in full the atoms that a CIF's sites and operations stand for.
import ./cells { Cell }
import ./integers { wide }
import ./merging
import ./standard { Site }
import ./structures { Atom, Invalid, whole_cell }
import ./symmetry { Operation }
import ./transformations { Placed }

// Atoms are listed by their first copy, and each stays beside it. Returns none if the copies are
// disordered. The cell has to have passed `check_cell`.
pub fn atoms(cell: Cell, sites: [Atom], operations: [Operation]) -> List<Atom>? {
  // The atoms are worked out from sorted lists, so the written order only decides their numbers.
  (sorted_sites, sorted_operations) = (sites.sorted(), operations.sorted())
  merged = try merging.merge(cell, copies(sorted_sites, sorted_operations))

  columns = operations.map(operation => sorted_operations.partition_point(one => one < operation))
  places = sites.flat_map(site => {
    row = sorted_sites.partition_point(one => one < site)
    columns.map(column => merged.places[row * operations.size + column])
  })

  numbered(merged.atoms, places)
}

fn copies(sites: [Atom], operations: [Operation]) -> List<Atom> {
  var all = List<Atom>()
  for site in sites {
    for operation in operations { all.push(operation.copy_of(site) else fail too_far()) }
  }

  all
}

fn too_far() -> Invalid {
  Invalid { reason: "a copy of a site is more than 1000 cells from the origin" }
}

// `places` has each copy's atom, in the written order.
fn numbered(merged: [Site], places: [Placed]) -> List<Atom> {
  var listed = List<Atom>(), is_listed = List.filled(merged.size, false)
  for place in places {
    // Any copy could have been written first, so the limit applies beside each of them.
    site = merged[place.atom]
    position = wide(site.x, site.y, site.z).plus(place.cell.wide().scale(whole_cell))
    atom = Atom.at(site.element, position) else fail too_far()
    if not replace(edit is_listed[place.atom], true) { listed.push(atom) }
  }

  listed
}
