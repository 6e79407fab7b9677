// Writes out in full the atoms that a CIF's sites and operations stand for.
part expansion_invariance

import ./cells { Cell }
import ./comparison { is_rewriting, is_rewritten }
import ./integers { Steps }
import ./merging { Merged }
import ./standard
import ./structures { Atom, Invalid, Structure, Wrapped, whole_cell }
import ./symmetry { Operation }
import ./transformations { Placed }

// Atoms are listed by their first copy, and each stays beside it. Returns none if the copies are
// disordered. The cell has to have passed `check_cell`.
pub fn atoms(cell: Cell, sites: [Atom], operations: [Operation]) -> List<Atom>? {
  claim if succeeds {
    merged_copies(cell, sites.sorted(), operations.sorted()) returns found
      and (result is none) == (found is none)
      and if result is some(listed) and found is some(all) {
        is_permutation(listed.map(inside), all.atoms)
      }
  }

  // The atoms are worked out from sorted lists, so the written order only decides their numbers.
  (sorted_sites, sorted_operations) = (sites.sorted(), operations.sorted())
  merged = try merged_copies(cell, sorted_sites, sorted_operations)

  columns = operations.map(operation => sorted_operations.partition_point(one => one < operation))
  places = sites.flat_map(site => {
    row = sorted_sites.partition_point(one => one < site)
    columns.map(column => merged.places[row * operations.size + column])
  })

  numbered(merged.atoms, places)
}

fn merged_copies(cell: Cell, sites: [Atom], operations: [Operation]) -> Merged? {
  var all = List<Atom>()
  for site in sites {
    for operation in operations { all.push(operation.copy_of(site) else fail too_far()) }
  }

  merging.merge(cell, all)
}

fn too_far() -> Invalid {
  Invalid { reason: "a copy of a site is more than 1000 cells from the origin" }
}

// `places` has each copy's atom, in the written order.
fn numbered(merged: [Wrapped], places: [Placed]) -> List<Atom> {
  claim if succeeds { is_permutation(result.map(inside), merged) }

  var firsts = List.filled(merged.size, places.size)
  for at, place in places {
    // Any copy could have been written first, so the limit applies beside each of them.
    _ = beside(merged[place.atom], place.cell)
    firsts[place.atom] = min(firsts[place.atom], at)
  }

  var listed =
    List.filled_by(merged.size, at => (firsts[at], beside(merged[at], places[firsts[at]].cell)))
  spec unsorted = listed
  prove unsorted.map(pair => inside(pair.1)) == merged
  listed.sort_by(pair => pair.0)
  proof permutation_map(listed, unsorted, pair => inside(pair.1))
  prove listed.map(pair => pair.1).map(inside) == listed.map(pair => inside(pair.1))
  listed.map(pair => pair.1)
}

fn beside(atom: Wrapped, cell: Steps) -> Atom {
  claim if succeeds { inside(result) == atom }

  position = atom.exact().plus(cell.wide().scale(whole_cell))
  Atom.at(atom.element, position) else fail too_far()
}
