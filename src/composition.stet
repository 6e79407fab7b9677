// Which elements a crystal has, and in what ratio.
part lowest_terms

import ./elements { Element }
import ./structures { Atom, Atoms }

// Each element makes up exactly the same share of both lists.
pub spec fn shares_are_equal(first: [Atom], second: [Atom]) -> Bool {
  every element in 1..=118 {
    first.count(atom => atom.element == element) * second.size
      == second.count(atom => atom.element == element) * first.size
  }
}

pub fn have_same_ratio(first: [Atom], second: [Atom]) -> Bool {
  claim result == shares_are_equal(first, second)

  for element in 1..119 {
    in_first = first.count(atom => atom.element == element)
    in_second = second.count(atom => atom.element == element)
    if i128(in_first) * second.size != i128(in_second) * first.size { return false }
  }

  true
}

// Each element that's there, by atomic number, and how many of its atoms are in one formula.
pub type Ratio = List<(Int, Int)>

pub fn ratio(atoms: Atoms) -> Ratio {
  claim result == lowest_terms(atoms)

  counts = tally(atoms)
  units = formula_units(counts)
  var terms = Ratio()
  for element in 1..119 {
    if counts[element] > 0 { terms.push((element, counts[element] / units)) }
  }

  terms
}

// How many atoms there are of each element, by atomic number.
fn tally(atoms: [Atom]) -> [Size; 119] {
  claim result[..] == counts_of(atoms)

  var counts: [Size; 119] = [0; 119]
  for atom in atoms { counts[atom.element] += 1 }

  counts
}

// How many times the formula goes into the atoms.
fn formula_units(counts: [Size; 119]) -> Int {
  claim result == divisor_below(counts, 119)

  var units = 0
  for element in 1..119 {
    proof euclid_is_gcd(units, counts[element])
    if counts[element] > 0 { units = units.gcd(counts[element]) }
  }

  units
}

// The ratio with its symbols in alphabetical order, as in "O2Si".
pub fn formula(atoms: Atoms) -> Text {
  terms = ratio(atoms).map(((element, count)) => {
    symbol = elements.symbol(element)
    if count == 1 { "{symbol}" } else { "{symbol}{count}" }
  })

  terms.sorted().join("")
}
