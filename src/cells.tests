import ./integers { identity, steps }
import ./samples { SmallBasis, box, triclinic, turned }

test "the shortest axes are found again after any shear" (first: i8, second: i8, third: i8) {
  shear = Basis { a: steps(1, first, second), b: steps(0, 1, third), c: steps(0, 0, 1) }
  cell = triclinic.times(shear.floats())
  shortest = cell.times(shortest_basis(cell, identity).floats())
  expect strain(triclinic.times(Mat3.from_scale(signs_of(shortest))), shortest) < 1e-6
}

fn signs_of(cell: Cell) -> Vector { vec3(cell.x.x.sign(), cell.y.y.sign(), cell.z.z.sign()) }

test "shortening keeps a repeated cell's size" (sample: SmallBasis) {
  expect shortest_basis(triclinic, sample.basis()).cell_count() == sample.basis().cell_count()
}

test "strain is the largest stretch, whichever way the cells are turned" (angle: u8) {
  cube = box(4.0, 4.0, 4.0)
  expect strain(cube, turned(cube, F64(angle))) < 1e-9
  expect strain(cube, box(4.0, -4.0, 4.0)) < 1e-9
  expect strain(cube, turned(box(4.04, 4.2, 3.9), F64(angle))).is_near(0.05, 1e-9)
  expect strain(turned(box(4.04, 4.2, 3.9), F64(angle)), cube).is_near(0.05, 1e-9)
}

test "a shear is a strain, though it keeps the volume" {
  cube = box(1.0, 1.0, 1.0)
  expect strain(cube, Mat3 { ..cube, z: vec3(1.5, 0.0, 1.0) }).is_near(1.0, 1e-9)
}
