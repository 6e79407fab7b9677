// Finds the smaller cells that a crystal repeats, or nearly repeats. They only suggest how to line
// two crystals up. The atoms that get paired are always the real ones, and never an average.
import ./cells { Cell }
import ./crystals { Crystal }
import ./integers { Basis, Steps, identity }
import ./pairing { Alignment, Overlay }
import ./structures

// `whole` has the crystal's axes, in steps along the tile's.
pub data Tile { cell: Cell, whole: Basis, atom_count: Int }

// Lists the crystal's own cell, and the smallest that it repeats to within each limit, in Å. The
// smallest comes first, and none comes twice.
pub fn tiles_of(crystal: Crystal, limits: [F64]) -> List<Tile> {
  onto_itself =
    Overlay.new(crystal, crystal, Alignment { predicted_axes: identity, reference_axes: identity })
  var tile = Tile { cell: crystal.cell, whole: identity, atom_count: crystal.spots.size }
  var found: List<Tile> = [tile]
  for limit in limits {
    for target in crystal.anchors {
      if tile.whole.cell_count() == crystal.formula_units { break }
      if is_known_move(crystal, tile, target, limit) { continue }
      moved = onto_itself.pairing_at(target, limit) else continue
      if moved.distance > limit { continue }

      // In the sum of all the atoms' moves their positions cancel, so this is exact despite any
      // noise.
      var total = integers.no_steps
      for link in moved.links { total = total.plus(link.partner.placed.cell) }
      tile = divided(crystal, tile, total) else continue
    }

    if tile.atom_count < found[0].atom_count { found.insert(0, tile) }
  }

  found
}

// Whether the move from the first anchor to `target` is a whole number of tiles.
fn is_known_move(crystal: Crystal, tile: Tile, target: Int, limit: F64) -> Bool {
  move = crystal.spots[target].position - crystal.spots[crystal.anchors[0]].position
  in_tiles = tile.whole.floats().apply(move)
  tile.cell.apply(in_tiles.map(n => n - n.round())).length() <= limit
}

// Returns the largest tile that also repeats after a move of `total` divided by the number of
// atoms, or none if no such tile could hold whole formulas.
fn divided(crystal: Crystal, tile: Tile, total: Steps) -> Tile? {
  // Each row of `whole` counts the tiles that a move crosses, and has to give a whole number.
  rows = tile.whole.transpose().restricted(total, crystal.spots.size)
  rough = cells.shortest_basis(cells.inverse(crystal.cell).transpose(), rows).transpose()
  if crystal.formula_units % rough.cell_count() != 0 { return none }

  shortest = cells.shortest_basis(crystal.cell.times(rough.inverse()), identity)
  whole = shortest.scaled_inverse().times(rough)
  cell = crystal.cell.times(whole.inverse())
  if cell.x.length() < structures.shortest_repeat { return none }
  Tile { cell, whole, atom_count: crystal.spots.size / whole.cell_count() }
}
