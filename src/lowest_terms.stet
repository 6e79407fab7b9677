// The proof that equal shares have the same lowest terms, so that a ratio can serve as a key.
part of composition

pub spec fn lowest_terms(atoms: [Atom]) -> [(Int, Int)] {
  opaque
  terms_below(counts_of(atoms), divisor_below(counts_of(atoms), 119), 119)
}

spec fn counts_of(atoms: [Atom]) -> [Int] {
  claim result.size == 119
  claim every element in 0..119 {
    result[element] == atoms.count(one => one.element == element)
  }

  range_list(0, 119).map(element => atoms.count(one => one.element == element))
}

spec fn terms_below(counts: [Int], units: Int, end: Int) -> [(Int, Int)] {
  if end <= 1 or end > counts.size or units <= 0 { return [] }
  earlier = terms_below(counts, units, end - 1)
  if counts[end - 1] > 0 { earlier + [(end - 1, counts[end - 1] / units)] } else { earlier }
}

// The greatest common divisor of the counts of the elements below `end`.
spec fn divisor_below(counts: [Int], end: Int) -> Int {
  claim result >= 0

  if end <= 1 or end > counts.size { return 0 }
  euclid(divisor_below(counts, end - 1), counts[end - 1])
}

// Unlike `Int.gcd`, this takes the unbounded products that the proof needs.
spec fn euclid(a: Int, b: Int) -> Int {
  decreases max(b, 0)
  claim if a >= 0 { result >= 0 }

  if b <= 0 or a < 0 { a } else { euclid(b, a % b) }
}

// Structures with exactly the same share of each element have the same ratio.
pub proof fn equal_shares_have_equal_terms(first: Atoms, second: Atoms) {
  require shares_are_equal(first, second)

  claim lowest_terms(first) == lowest_terms(second)

  // The two lists' counts are in proportion, so their greatest common divisors are too.
  (ours, theirs) = (counts_of(first), counts_of(second))
  divisors_scale(ours, second.size, theirs, first.size, 119)
  (our_units, their_units) = (divisor_below(ours, 119), divisor_below(theirs, 119))
  prove every element in 1..119 {
    (ours[element] > 0) == (theirs[element] > 0)
      and if ours[element] > 0 {
        our_units > 0
          and their_units > 0
          and ours[element] / our_units == theirs[element] / their_units
      }
  } by {
    divisor_divides(ours, 119, element)
    divisor_divides(theirs, 119, element)
    quotients_agree(ours[element], our_units, second.size, theirs[element], their_units, first.size)
  }

  terms_agree(ours, our_units, theirs, their_units, 119)
}

proof fn terms_agree(ours: [Int], our_units: Int, theirs: [Int], their_units: Int, end: Int) {
  require ours.size == theirs.size, (our_units > 0) == (their_units > 0)
  require every element in 1..ours.size {
    (ours[element] > 0) == (theirs[element] > 0)
      and if ours[element] > 0 {
        our_units > 0
          and their_units > 0
          and ours[element] / our_units == theirs[element] / their_units
      }
  }

  claim terms_below(ours, our_units, end) == terms_below(theirs, their_units, end)

  if end > 1 { terms_agree(ours, our_units, theirs, their_units, end - 1) }
}

proof fn quotients_agree(a: Int, g: Int, m: Int, b: Int, h: Int, n: Int) {
  require m > 0, n > 0, a * m == b * n, g * m == h * n
  require divides(g, a), divides(h, b)

  claim (a > 0) == (b > 0)
  claim if a > 0 { g > 0 and h > 0 and a / g == b / h }
}

spec fn divides(divisor: Int, n: Int) -> Bool { n == 0 or (divisor > 0 and n % divisor == 0) }

proof fn divisors_scale(ours: [Int], m: Int, theirs: [Int], n: Int, end: Int) {
  require m > 0, n > 0, end <= ours.size, end <= theirs.size
  require every element in 1..end {
    ours[element] >= 0 and theirs[element] >= 0 and ours[element] * m == theirs[element] * n
  }

  claim divisor_below(ours, end) * m == divisor_below(theirs, end) * n

  if end > 1 {
    divisors_scale(ours, m, theirs, n, end - 1)
    euclid_scales(divisor_below(ours, end - 1), ours[end - 1], m)
    euclid_scales(divisor_below(theirs, end - 1), theirs[end - 1], n)
  }
}

proof fn divisor_divides(counts: [Int], end: Int, element: Int) {
  require 1 <= element < end <= counts.size, every count in counts { count >= 0 }

  claim divides(divisor_below(counts, end), counts[element])

  euclid_divides(divisor_below(counts, end - 1), counts[end - 1])
  if element < end - 1 { divisor_divides(counts, end - 1, element) }
}

proof fn euclid_scales(a: Int, b: Int, factor: Int) {
  decreases b
  require a >= 0, b >= 0, factor > 0

  claim euclid(a * factor, b * factor) == euclid(a, b) * factor

  if b > 0 { euclid_scales(b, a % b, factor) }
}

proof fn euclid_divides(a: Int, b: Int) {
  decreases b
  require a >= 0, b >= 0

  claim divides(euclid(a, b), a) and divides(euclid(a, b), b)

  if b > 0 { euclid_divides(b, a % b) }
}

proof fn euclid_is_greatest(a: Int, b: Int, divisor: Int) {
  decreases b
  require a >= 0, b >= 0, divisor > 0, a % divisor == 0, b % divisor == 0

  claim euclid(a, b) % divisor == 0

  if b > 0 { euclid_is_greatest(b, a % b, divisor) }
}

// Each of the two divides the other.
proof fn euclid_is_gcd(a: Size, b: Size) {
  claim if b > 0 { euclid(a, b) == Int(a).gcd(b) }

  // The gcd divides both numbers, and so divides Euclid's answer.
  if b > 0 { euclid_is_greatest(a, b, Int(a).gcd(b)) }
}
