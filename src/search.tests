import vectors { vec3 }
import ./samples { atom_at, diagonal, made, repeated, triclinic, usual }
import ./structures { Structure }
import ./standard

fn repeats(max_repeat: Int) -> Settings { Settings { ..usual, max_repeat } }

fn best(predicted: Structure, reference: Structure, max_repeat: Int = 8) -> Pairing? {
  ours = prepare(predicted.cell, standard.form(predicted.atoms), usual)
  theirs = prepare(reference.cell, standard.form(reference.atoms), usual)
  search(ours, theirs, usual.close, repeats(max_repeat)).best
}

fn lopsided() -> Structure {
  made(triclinic, [
    atom_at(8, vec3(0.0, 0.0, 0.0)),
    atom_at(14, vec3(0.3, 0.2, 0.1)),
    atom_at(26, vec3(0.6, 0.7, 0.4)),
  ])
}

test "a crystal is lined up with itself as it stands" {
  expect best(lopsided(), lopsided())?.alignment
    == Alignment { predicted_axes: identity, reference_axes: identity }
}

test "cells that repeat in different ways meet in the smallest that repeats both" {
  twice = repeated(lopsided(), diagonal(2, 1, 1))
  expect best(twice, repeated(lopsided(), diagonal(3, 1, 1)))?.links.size == 18
  expect best(twice, repeated(lopsided(), diagonal(1, 2, 1)))?.links.size == 12
  expect best(twice, repeated(lopsided(), diagonal(4, 1, 1)))?.links.size == 12
}

test "an exact repeat is found however large it is" {
  expect best(repeated(lopsided(), diagonal(5, 3, 4)), lopsided(), max_repeat: 1)?.links.size == 180
}

test "a cell with no tiles of its own is matched by repeating the other, up to the limit" {
  large = repeated(lopsided(), diagonal(3, 1, 1))
  ours = prepare(large.cell, standard.form(large.atoms), usual)
  undivided = Prepared { ..ours, tiles: ours.tiles[1..].list() }
  theirs = prepare(lopsided().cell, standard.form(lopsided().atoms), usual)
  expect search(undivided, theirs, usual.close, repeats(3)).best is not none
  expect search(theirs, undivided, usual.close, repeats(3)).best is not none
  expect search(undivided, theirs, usual.close, repeats(2)).best is none
}
