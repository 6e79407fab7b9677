// Reads a block's cell, from its three lengths and three angles.
import vectors { vec3 }
import ./cells { Cell }
import ./cif_columns { number_at, required }
import ./cif_syntax { Block }
import ./structures { Invalid }

// The first axis lies along x, and the second in the plane of x and y.
pub fn read_cell(block: Block) -> Cell {
  (a, b, c) = (length(block, "a"), length(block, "b"), length(block, "c"))
  (alpha, beta, gamma) = (cosine(block, "alpha"), cosine(block, "beta"), cosine(block, "gamma"))
  sine = (1.0 - gamma * gamma).sqrt()
  lean = (alpha - beta * gamma) / sine
  height = (1.0 - beta * beta - lean * lean).sqrt()
  if height.is_nan() { fail Invalid { reason: "no cell has these angles" } }

  cell = Cell {
    x: vec3(a, 0.0, 0.0),
    y: vec3(gamma, sine, 0.0) * b,
    z: vec3(beta, lean, height) * c,
  }

  structures.check_cell(cell)
  cell
}

fn length(block: Block, axis: Str) -> F64 {
  number = single_number(block, "_cell_length_{axis}")
  if number < 0.0 { fail Invalid { reason: "_cell_length_{axis} is negative" } }
  number
}

fn cosine(block: Block, angle: Str) -> F64 {
  degrees = single_number(block, "_cell_angle_{angle}")
  if not (0.0 < degrees < 180.0) {
    fail Invalid { reason: "_cell_angle_{angle} has to be between 0 and 180 degrees" }
  }

  (90.0 - degrees).to_radians().sin()  // This is exactly 0 for a right angle.
}

fn single_number(block: Block, tag: Str) -> F64 {
  column = required(block, tag)
  if column.values.size > 1 { fail Invalid { reason: "{tag} has more than one value" } }
  number_at(column, 0)
}
