// Which elements a crystal has, and in what ratio.
import ./elements { Element }
import ./structures { Atom }

// Each element makes up exactly the same share of both lists.
pub spec fn shares_are_equal(first: [Atom], second: [Atom]) -> Bool {
  every element in 1..=118 {
    first.count(atom => atom.element == element) * second.size
      == second.count(atom => atom.element == element) * first.size
  }
}

pub fn have_same_ratio(first: [Atom], second: [Atom]) -> Bool {
  claim result == shares_are_equal(first, second)

  for element in 1..119 {
    in_first = first.count(atom => atom.element == element)
    in_second = second.count(atom => atom.element == element)
    if i128(in_first) * second.size != i128(in_second) * first.size { return false }
  }

  true
}

// How many atoms there are of each element, in the order that the elements first appear.
fn tally(atoms: [Atom]) -> Map<Element, Int> {
  var counts = Map<Element, Int>()
  for atom in atoms { counts.increment(atom.element) }
  counts
}

// How many times the formula goes into the atoms.
fn formula_units(atoms: [Atom]) -> Int {
  var units = 0
  for _, count in tally(atoms) { units = units.gcd(count) }
  units
}

// The ratio in its lowest terms, with the symbols in alphabetical order, as in "O2Si".
pub fn formula(atoms: [Atom]) -> Text {
  units = formula_units(atoms)
  terms = tally(atoms).map((element, count) => {
    symbol = elements.symbol(element)
    if count == units { "{symbol}" } else { "{symbol}{count / units}" }
  })

  terms.sorted().join("")
}
