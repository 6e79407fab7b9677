// Merges the copies of a CIF's sites into atoms, or finds that the crystal is disordered. The gaps
// between copies are exact, so neither their order nor the origin can sway that.
import ./cells { Cell }
import ./integers { Basis, Wide, steps, wide }
import ./neighbors { Grid, Spot }
import ./structures { Atom, Site, whole_cell }
import ./transformations { Placed }

// In Å. Copies of one element within the first are one atom, and no others may be within the
// second.
const same_atom = 0.1
const too_close = 0.5

// A distance that's exactly at one of those is within it, despite a float's error.
const rounding = 1e-9

// `places` has an entry for each copy: its atom, and the whole cells that bring the atom beside it.
pub data Merged { atoms: List<Site>, places: List<Placed> }

// The copies that are at exactly the same position, give or take whole cells. The position is along
// the shortest axes, where neighbors are quick to find however the cell is sheared.
data Pile { site: Site, count: Int }

type Piles { axes: Basis, cell: Cell, piles: List<Pile>, grid: Grid }

// Returns none if the crystal is disordered. The cell has to have passed `check_cell`.
pub fn merge(cell: Cell, copies: [Atom]) -> Merged? {
  var pile_numbers = Map<Site, Int>()
  pile_of = copies.map(one => {
    next = pile_numbers.size
    pile_numbers.get_or_insert(one.wrapped(), next)
  })

  sites = pile_numbers.keys()
  piles = Piles.new(cell, sites, pile_of)

  // For each pile, its atom and the way to it. Every two piles of an atom are within `same_atom`,
  // or the crystal would be disordered, so they all see the same first pile and the same mean.
  var atoms = List<Site>(), ways = List<(Int, Wide)>()
  for at, site in sites {
    (first, way) = try piles.mean_around(at)
    ways.push((if first == at { atoms.size } else { ways[first].0 }, way))
    if first == at { atoms.push(Site.at(site.element, site.exact().plus(way))) }
  }

  places = List.filled_by(copies.size, at => {
    (atom, way) = ways[pile_of[at]]
    mean = copies[at].exact().plus(way)
    Placed { atom, cell: mean.narrowed(n => n.floor_div(whole_cell)) }
  })

  Merged { atoms, places }
}

fn Piles.new(written: Cell, sites: [Site], pile_of: [Int]) -> Piles {
  axes = cells.shortest_basis(written, integers.identity)
  from_written = axes.scaled_inverse()
  var piles = sites.map(site => {
    position = from_written.apply_wide(site.exact())
    Pile { site: Site.at(site.element, position), count: 0 }
  })

  for pile in pile_of { piles[pile].count += 1 }
  cell = written.times(axes.floats())
  Piles { axes, cell, grid: Grid.new(cell, piles.map(pile => pile.spot())), piles }
}

// A grid only finds neighbors of the same element, so it's told that they're all alike.
fn Pile.spot(self) -> Spot { Spot { element: 1, position: @site.position() } }

// Returns the first pile of this one's atom, and the way to that atom along the written axes.
// Returns none if some other pile is too close.
fn Piles.mean_around(self, at: Int) -> (Int, Wide)? {
  ours = @piles[at].site
  var first = at, count = @piles[at].count, total = wide(0, 0, 0), is_disordered = false

  // The grid's own gaps are rounded, so it looks a little further.
  @grid.each_near(@piles[at].spot(), too_close + 0.001, found => {
    if found.placed.atom == at { return }
    other = @piles[found.placed.atom]
    gap = steps(other.site.x - ours.x, other.site.y - ours.y, other.site.z - ours.z)
      .plus(found.placed.cell.scale(whole_cell))
    distance = @cell.apply(gap.floats()).length() / F64(whole_cell) - rounding
    if distance <= same_atom and other.site.element == ours.element {
      first = min(first, found.placed.atom)
      count += other.count
      total = total.plus(gap.wide().scale(other.count))
    } else if distance <= too_close {
      is_disordered = true
    }
  })

  if is_disordered { return none }

  // Halves round up, whatever the sign, so a mean is the same from whichever copy it's measured.
  (first, @axes.apply_wide(total).map(n => (2 * n + count).floor_div(2 * count)))
}
