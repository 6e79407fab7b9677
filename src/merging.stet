// Merges the copies of a CIF's sites into atoms, or finds that the crystal is disordered. The gaps
// between copies are exact, so neither their order nor the origin can sway that.
import ./cells { Cell }
import ./integers { Basis, Wide, steps, wide }
import ./neighbors { Grid, Spot }
import ./structures { Atom, Wrapped, whole_cell }
import ./transformations { Placed }

// In Å. Copies of one element within the first are one atom, and no others may be within the
// second.
const same_atom = 0.1
pub const too_close = 0.5

// A distance that's exactly at one of those is within it, despite this much error in Å.
const float_error = 1e-9

// `places` has an entry for each copy: its atom, and the whole cells that bring the atom beside it.
pub data Merged { atoms: List<Wrapped>, places: List<Placed> }

// The copies that are at exactly the same position, give or take whole cells. The position is along
// the shortest axes, where neighbors are quick to find however the cell is sheared.
data Pile { atom: Wrapped, count: Int }

type Piles { axes: Basis, cell: Cell, piles: List<Pile>, grid: Grid }

// Returns none if the crystal is disordered. The cell has to have passed `check_cell`.
pub fn merge(cell: Cell, copies: [Atom]) -> Merged? {
  var pile_numbers = Map<Wrapped, Int>()
  pile_of = copies.map(one => {
    next = pile_numbers.size
    pile_numbers.get_or_insert(one.wrapped(), next)
  })

  distinct = pile_numbers.keys()
  piles = Piles.new(cell, distinct, pile_of)

  // For each pile, its atom and the way to it. Every two piles of an atom are within `same_atom`,
  // or the crystal would be disordered, so they all see the same first pile and the same mean.
  var atoms = List<Wrapped>(), ways = List<(Int, Wide)>()
  for at, one in distinct {
    (first, way) = try piles.mean_around(at)
    ways.push((if first == at { atoms.size } else { ways[first].0 }, way))
    if first == at { atoms.push(Wrapped.at(one.element, one.exact().plus(way))) }
  }

  places = List.filled_by(copies.size, at => {
    (atom, way) = ways[pile_of[at]]
    mean = copies[at].exact().plus(way)
    Placed { atom, cell: mean.narrowed(n => n.floor_div(whole_cell)) }
  })

  Merged { atoms, places }
}

fn Piles.new(written: Cell, distinct: [Wrapped], pile_of: [Int]) -> Piles {
  axes = cells.shortest_basis(written, integers.identity)
  from_written = axes.scaled_inverse()
  var piles = distinct.map(one => {
    position = from_written.apply_wide(one.exact())
    Pile { atom: Wrapped.at(one.element, position), count: 0 }
  })

  for pile in pile_of { piles[pile].count += 1 }
  cell = written.times(axes.floats())
  Piles { axes, cell, grid: Grid.new(cell, piles.map(pile => pile.spot())), piles }
}

// A grid only finds neighbors of the same element, so it's told that they're all alike.
fn Pile.spot(self) -> Spot { Spot { element: 1, position: @atom.position() } }

// Returns the first pile of this one's atom, and the way to that atom along the written axes.
// Returns none if some other pile is too close.
fn Piles.mean_around(self, at: Int) -> (Int, Wide)? {
  ours = @piles[at].atom
  var first = at, count = @piles[at].count, total = wide(0, 0, 0), is_disordered = false

  // The grid's own gaps are rounded, so it looks a little further.
  @grid.each_near(@piles[at].spot(), too_close + 0.001, found => {
    if found.placed.atom == at { return }
    other = @piles[found.placed.atom]
    gap = steps(other.atom.x - ours.x, other.atom.y - ours.y, other.atom.z - ours.z)
      .plus(found.placed.cell.scale(whole_cell))
    distance = @cell.apply(gap.floats()).length() / F64(whole_cell) - float_error
    if distance <= same_atom and other.atom.element == ours.element {
      first = min(first, found.placed.atom)
      count += other.count
      total = total.plus(gap.wide().scale(other.count))
    } else if distance <= too_close {
      is_disordered = true
    }
  })

  if is_disordered { return none }

  // Halves round up, whatever the sign, so a mean is the same from whichever copy it's measured.
  (first, @axes.apply_wide(total).map(n => (2 * n + count).floor_div(2 * count)))
}
