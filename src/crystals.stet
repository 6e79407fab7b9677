// A crystal as the search sees it. It's made from a cell and the atoms' standard form, and so knows
// nothing of the order or the origin that they were written with.
import ./cells { Cell }
import ./elements { Element }
import ./integers { Basis }
import ./neighbors { Grid, Spot }
import ./structures { Wrapped }
import ./transformations { Placed }

pub type Crystal {
  pub readonly axes: Basis,        // The shortest axes, in steps along the written ones.
  pub readonly cell: Cell,         // The cell that those give.
  pub readonly spots: List<Spot>,  // One for each atom, in that cell.
  // The spots of the rarest element, which give the fewest shifts.
  pub readonly anchors: List<Int>,
  pub readonly formula_units: Int,  // No tile goes into the cell more times than this.
  pub readonly grid: Grid,
}

pub fn Crystal.new(written: Cell, form: [Wrapped]) -> Crystal {
  axes = cells.shortest_basis(written, integers.identity)
  cell = written.times(axes.floats())
  from_written = axes.inverse()
  spots =
    form.map(atom => Spot { element: atom.element, position: from_written.apply(atom.position()) })

  var by_element = Map<Element, List<Int>>()
  for at, atom in form { by_element.get_or_insert(atom.element, []).push(at) }
  anchors = by_element.values().min_by(group => group.size) else panic("there is an atom")
  var formula_units = 0
  for _, group in by_element { formula_units = formula_units.gcd(group.size) }
  Crystal { axes, cell, grid: Grid.new(cell, spots), spots, anchors, formula_units }
}

// The least distance in Å between atoms of one element, or `most` if none are as close as that.
pub fn Crystal.spacing(self, most: F64) -> F64 {
  var least = most
  for atom, spot in @spots {
    itself = Placed { atom, cell: integers.no_steps }
    @grid.each_near(spot, copy least, other => {
      if other.placed != itself { least = min(least, other.gap.length()) }
    })
  }

  least
}
