// The report for people to read.
import printf { replace_control_chars }
import ./comparison { Closeness, Likeness }
import ./composition
import ./elements
import ./integers { Basis, Steps }
import ./screening { Screening }
import ./structures { Structure }
import ./transformations { Placed }

pub fn entry(predicted: Structure, screening: Screening, shows_pairs: Bool) -> Text {
  verdict = if screening.verdict() is some(closeness) {
    "{closeness.label}"
  } else {
    "no match found ({why_none(screening)})"
  }

  var text =
    "{replace_control_chars(predicted.name)} ({composition.formula(predicted.atoms)}): {verdict}\n"
  for likeness in screening.findings {
    text.add(finding(likeness))
    if shows_pairs { text.add(pairs(predicted, likeness)) }
  }

  for name in screening.disordered {
    text.add("  not compared with {replace_control_chars(name)}: it is disordered\n")
  }

  if screening.untried.fits {
    text.add("  the search was cut short: some cells fit together in too many ways to try\n")
  }

  if screening.untried.pairings {
    text.add("  the search was cut short: some atoms can be paired in too many ways to try\n")
  }

  text
}

fn why_none(screening: Screening) -> Text {
  if screening.same_composition == 0 { return "no reference has this composition" }
  if screening.compared == 0 {
    return "no reference of this composition is close in volume per atom"
  }

  "compared with {screening.compared.with_noun("reference", "references")}"
}

fn finding(likeness: Likeness) -> Text {
  how = likeness.transformation
  shift = [how.shift.x, how.shift.y, how.shift.z].map(n => fixed(n, 4)).join(", ")
  scaling = if how.scale is some(factor) { ", scaled by {fixed(factor, 4)}" } else { "" }
  "  {likeness.closeness.label} with {replace_control_chars(likeness.reference)}: "
    + "atoms within {fixed(likeness.distance, 3)} Å, strain {fixed(100.0 * likeness.strain, 2)}%"
    + "{scaling}\n"
    + "    axes ({axes(how.predicted_axes)}) -> ({axes(how.reference_axes)}), "
    + "shift ({shift}), {how.pairs.size.with_noun("pair", "pairs")}\n"
}

// Never writes a minus sign before a zero.
fn fixed(number: F64, places: Int) -> Text { (number.round_to(places) + 0.0).to_fixed(places) }

fn pairs(predicted: Structure, likeness: Likeness) -> Text {
  lines = likeness.transformation.pairs.map(pair => {
    symbol = elements.symbol(predicted.atoms[pair.predicted.atom].element)
    "      {symbol} {placed(pair.predicted)} -> {placed(pair.reference)}\n"
  })

  lines.join("")
}

fn placed(one: Placed) -> Text { "{one.atom}{terms(one.cell)}" }

fn axes(basis: Basis) -> Text {
  [basis.a, basis.b, basis.c].map(axis => "{terms(axis).trim_prefix("+")}").join(", ")
}

// As in "+2a-c".
fn terms(along: Steps) -> Text {
  var text = ""
  for (count, axis) in [(along.x, "a"), (along.y, "b"), (along.z, "c")] {
    if count == 0 { continue }
    text.add(if count < 0 { "-" } else { "+" })
    if count.abs() > 1 { text.add_int(count.abs()) }
    text.add(axis)
  }

  text
}

expect axes(Basis {
  a: integers.steps(2, 0, -1),
  b: integers.steps(-1, 1, 0),
  c: integers.steps(0, -12, 1),
}) == "2a-c, -a+b, -12b+c"

expect fixed(-1e-17, 4) == "0.0000"

pub fn summary(screenings: [Screening], unreadable: Int) -> Text {
  matched = screenings.count(screening => screening.verdict() == Closeness.matched)
  near = screenings.count(screening => screening.verdict() == Closeness.near)
  var text = "{matched} matched, {near} nearly matched, {screenings.size - matched - near} with no match found"
  if unreadable > 0 { text.add(", {unreadable} unreadable") }
  cut_short = screenings.count(screening => not screening.is_complete())
  if cut_short > 0 { text.add(", {cut_short} cut short") }
  text
}
