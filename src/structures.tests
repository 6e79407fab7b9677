import extra/space { Mat3 }
import ./samples { box }

expect parse_coordinate(each("0.25", ".25", "+25e-2", "0.2500000000000000001")) == whole_cell / 4
expect parse_coordinate(each("0", "-0.0", "1e-99999999999999999999", "-5e-16")) == 0
expect parse_coordinate("5e-16") == 1
expect parse_coordinate("-5.1e-16") == -1
expect parse_coordinate("0.6666666666666666") == 666_666_666_666_667
expect parse_coordinate("-1000") == -1000 * whole_cell
expect parse_coordinate(each("1000.1", "9223.372036854775807", "1e99", "nan", "", "1/3")) fails _

test "a coordinate reads back exactly" (coordinate: Coordinate) {
  expect parse_coordinate(decimal.text(coordinate, 15)) == coordinate
}

test "a coordinate can be shifted before or after it's rounded" (start: i32, shift: i32) {
  before = parse_coordinate(decimal.text(start, 16))
  expect parse_coordinate(decimal.text(i128(start) + 10 * i128(shift), 16)) == before + shift
}

test "cells that no crystal has are refused" {
  cube = box(4.0, 4.0, 4.0)
  check_cell(cube)
  expect check_cell(box(4.0, 4.0, each(0.0, 0.4, 1e5, F64.nan(), F64.infinity()))) fails _
  expect check_cell(Mat3 { ..cube, z: vec3(4.0, 4.0, 0.0) }) fails Invalid {
    reason: "the cell is flat",
  }

  expect check_cell(Mat3 { ..cube, z: vec3(4.0, 4.0, 0.1) }) fails Invalid {
    reason: "the cell repeats in less than 0.5 Å",
  }

  expect Structure.new("empty", cube, []) fails Invalid { reason: "there are no atoms" }
}
