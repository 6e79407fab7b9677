import ./json_report
import ./samples { rock_salt, usual }
import ./search { Untried }

data Drawn { verdict: Closeness?, untried: Untried }

fn Drawn.screening(self) -> Screening {
  edge = match @verdict {
    some(:matched) => 5.0
    some(:near) => 5.3
    none => 7.0
  }

  found = screening.screen([rock_salt(edge)], [rock_salt(5.0)], usual)[0]
  Screening { ..found, untried: @untried }
}

test "the summary counts what the entries say, for any mix of predictions" (
  drawn: [Drawn?; 4],
  unreadable: u8,
) {
  screenings = drawn.filter_map(one => one.map(some_one => some_one.screening()))
  entries = screenings.map(one => entry(rock_salt(5.0), one, false))
  [matched, near, new, cut_short] = [": match", ": near match", ": no match", "was cut short"].map(
    words => entries.count(text => text.contains(words))
  ) else panic("there are four")

  var expected = "{matched} matched, {near} nearly matched, {new} with no match found"
  if unreadable > 0 { expected.add(", {unreadable} unreadable") }
  if cut_short > 0 { expected.add(", {cut_short} cut short") }
  expect summary(screenings, unreadable) == expected
}

test "an entry ends with each way that its search was cut short, and its JSON says so too" {
  cut = Drawn { verdict: none, untried: Untried { fits: each(false, true), pairings: true } }
  text = entry(rock_salt(7.0), cut.screening(), false)
  cells = "  the search was cut short: some cells fit together in too many ways to try\n"
  atoms = "  the search was cut short: some atoms can be paired in too many ways to try\n"
  expect text.cut('\n').1 == if cut.untried.fits { cells + atoms } else { atoms }
  expect json_report.entry(rock_salt(7.0), cut.screening()).contains(`"search_complete":false`)
}

test "disordered references come after the findings, and before a search that was cut short" {
  found = Drawn { verdict: :matched, untried: Untried { fits: true } }.screening()
  text = entry(rock_salt(5.0), Screening { ..found, disordered: ["b", "a\nforged"] }, true)
  expect text.lines()[4].starts_with("      Cl 1")
    and text.lines()[5..] == [
      "  not compared with b: it is disordered",
      "  not compared with a\u{FFFD}forged: it is disordered",
      "  the search was cut short: some cells fit together in too many ways to try",
    ]
}
