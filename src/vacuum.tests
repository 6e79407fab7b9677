import random
import vectors { vec3 }
import ./integers { steps }
import ./samples { SmallBasis, atom_at, box, disguised, made, random_structure, with_cell }
import ./structures { Structure }
import ./standard

fn thickness(structure: Structure) -> F64 {
  thickest(structure.cell, standard.form(structure.atoms)) * structure.volume_per_atom().cbrt()
}

test "two sheets have the wider of their gaps, however the cell is written" (
  axes: SmallBasis,
  seed: u32,
) {
  var rng = random.new(seed)
  sheets =
    made(box(2.0, 3.0, 20.0), [atom_at(6, vec3(0.0, 0.0, 0.1)), atom_at(8, vec3(0.5, 0.2, 0.8))])
  expect thickness(disguised(sheets, axes.basis(), edit rng)).is_near(14.0, 1e-9)
}

test "the layer is the thickest that sorting the atoms across every plane finds" (seed: u32) {
  var rng = random.new(seed)
  small = random_structure(edit rng)
  structure = with_cell(small, box(1.0, 1.0, 1.0 + 3.0 * rng.float()).times(small.cell))
  var expected = structure.volume_per_atom().cbrt()
  for n in 0..729 {
    indices = steps(n % 9 - 4, n / 9 % 9 - 4, n / 81 - 4)
    if indices == no_steps { continue }

    spacing = 1.0 / cells.inverse(structure.cell).transpose().apply(indices.floats()).length()
    var heights = structure.atoms
      .map(atom => indices.floats().dot(atom.position()))
      .map(across => across - across.floor())
      .sorted_by(height => height)
    heights.push(heights[0] + 1.0)
    for at in 1..heights.size {
      expected = max(expected, (heights[at] - heights[at - 1]) * spacing)
    }
  }

  expect thickness(structure).is_near(expected, 1e-9)
}

// Each face may move by 0.25 edges, and then the rest may grow by a tenth.
test "layers are close up to the limits, whichever is thicker" {
  limit = Tolerance { distance: 0.5, strain: 0.1 }
  expect are_close(1.5, 2.2, 8.0, limit) and are_close(2.2, 1.5, 8.0, limit)
  expect not are_close(1.5, 2.201, 8.0, limit) and not are_close(2.201, 1.5, 8.0, limit)
}
