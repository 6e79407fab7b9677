import ./structures

fn atoms_of(symbols: Str) -> List<Atom> {
  symbols.words()
    .map(symbol => Atom { element: structures.parse_element(symbol), x: 0, y: 0, z: 0 })
}

expect formula(atoms_of("Si O O Si O O")) == "O2Si"
expect ratio(atoms_of("Og H H H Og H H H")) == [(1, 3), (118, 1)]
expect formula(atoms_of("Co C O")) == "CCoO"
expect formula(atoms_of("Cu Cu Cu Cu")) == "Cu"

test "a ratio that's only close isn't the same" {
  ideal = atoms_of("Fe O")
  with_vacancy = atoms_of("Fe O ".repeat(999) + "O")
  expect not have_same_ratio(ideal, with_vacancy)
  expect formula(with_vacancy) == "Fe999O1000"
}

type Counts = [Few; 3]
type Few = Int where 0 <= it <= 4

fn mixture(counts: Counts) -> List<Atom> {
  atoms_of("C ".repeat(counts[0]) + "O ".repeat(counts[1] + 1) + "Co ".repeat(counts[2]))
}

test "ratios and formulas are equal just when the shares are" (
  first: Counts,
  second: Counts,
  copies: Few,
) {
  (a, b) = (mixture(first), mixture(second))
  expect (ratio(a) == ratio(b)) == have_same_ratio(a, b)
  expect (formula(a) == formula(b)) == have_same_ratio(a, b)
  expect formula(a.repeat(copies + 1).reversed()) == formula(a)
}
