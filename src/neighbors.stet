// Finds the atoms near a point, in a crystal that repeats for ever, by sorting them into bins.
import ./cells { Cell, Vector }
import ./elements { Element }
import ./integers { Steps, nearest_int, steps }
import ./transformations { Placed }

// An atom at a fractional position, which may be outside the cell.
pub data Spot { element: Element, position: Vector }

// An atom, and the way in Å from the point that was asked about to it.
pub data Neighbor { placed: Placed, gap: Vector }

// `inside` moves the atom into the cell.
data Entry { atom: Int, spot: Spot, inside: Steps }

pub type Grid { cell: Cell, fractions_per_length: Vector, counts: Steps, bins: List<List<Entry>> }

pub fn Grid.new(cell: Cell, spots: [Spot]) -> Grid {
  fractions_per_length = cells.fractions_per_length(cell)
  bin_width = (cells.volume(cell) / F64(spots.size)).cbrt()
  counts =
    rounded_down(fractions_per_length.map(fraction => max(1.0, 1.0 / (fraction * bin_width))))

  var bins = List.filled(counts.x * counts.y * counts.z, List<Entry>())
  for atom, spot in spots {
    (bin, outside) = locate(counts, rounded_down(spot.position * counts.floats()))
    bins[bin].push(Entry { atom, spot, inside: outside.scale(-1) })
  }

  Grid { cell, fractions_per_length, counts, bins }
}

fn rounded_down(vector: Vector) -> Steps {
  steps(nearest_int(vector.x.floor()), nearest_int(vector.y.floor()), nearest_int(vector.z.floor()))
}

// Given a place on the endless grid, returns its bin and the cell that it's in.
fn locate(counts: Steps, place: Steps) -> (Int, Steps) {
  cell =
    steps(place.x.floor_div(counts.x), place.y.floor_div(counts.y), place.z.floor_div(counts.z))
  within = place.minus(steps(cell.x * counts.x, cell.y * counts.y, cell.z * counts.z))
  ((within.x * counts.y + within.y) * counts.z + within.z, cell)
}

// Visits each atom of the spot's element that's no more than `reach` Å from it.
pub fn Grid.each_near(self, spot: Spot, reach: F64, visit: fn(Neighbor)) {
  margin = @fractions_per_length * reach
  low = rounded_down((spot.position - margin) * @counts.floats())
  high = rounded_down((spot.position + margin) * @counts.floats())
  for x in low.x..=high.x {
    for y in low.y..=high.y {
      for z in low.z..=high.z {
        (bin, cell) = locate(@counts, steps(x, y, z))
        for entry in @bins[bin] {
          if entry.spot.element != spot.element { continue }
          placed = Placed { atom: entry.atom, cell: cell.plus(entry.inside) }
          gap = @cell.apply(entry.spot.position + placed.cell.floats() - spot.position)
          if gap.length_squared() <= reach * reach { visit(Neighbor { placed, gap }) }
        }
      }
    }
  }
}

pub fn Grid.nearest(self, spot: Spot, reach: F64) -> Neighbor? {
  var best: Neighbor? = none
  @each_near(spot, reach, found => {
    if best is some(known) and known.gap.length_squared() <= found.gap.length_squared() { return }
    best = found
  })

  best
}
