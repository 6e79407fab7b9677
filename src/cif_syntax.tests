import random

// Each named block, as in "name: _a=1 _b=2|3", with any flaw at its end.
fn outline(text: Str) -> List<Text> {
  blocks(text)[1..].map(block => {
    columns = block.columns.map(column => {
      " {column.tag}={column.values.map(value => value else "none").join("|")}"
    })

    "{block.name else ""}:{columns.join("")}{block.flaw.map(flaw => " ({flaw})") else ""}"
  })
}

expect outline("") == []
expect outline("\u{FEFF}DATA_Å _a 1 # _b 2\r_c x#y\ndata_two") == ["Å: _a=1 _c=x#y", "two:"]
expect outline("data_x Loop_ _a _b 1 2\n3\t4 _c ; _d loop_y") == ["x: _a=1|3 _b=2|4 _c=; _d=loop_y"]
expect outline(`data_x loop_ _a ? . '?' "." '' .5`) == ["x: _a=none|none|?|.||.5"]

expect outline(`data_x _a 'it's #2' _b "data_y 'z' " _c ' '`)
  == ["x: _a=it's #2 _b=data_y 'z'  _c= "]

test "a text holds anything, until a line starts with a semicolon" {
  end = each("\n", "\r\n", "\r")
  text = "one;{end}data_y _b '{end} ;{end}"
  expect outline("data_x _a{end};{text}; _c 1") == ["x: _a={text} _c=1"]
}

test "a flaw spoils only its own block" {
  (damage, outlined) = each(
    ("_a", "x: _a= (_a has no value)"),
    ("_a 1 2", `x: _a=1 (the value "2" has no tag)`),
    ("_a 'one'two", "x: _a= (a quote isn't closed on its line)"),
    ("loop_ _a _b 1 '", "x: _a=1 _b= (a quote isn't closed on its line)"),
    ("loop_ _a _b 1 2 3", "x: _a=1|3 _b=2 (the loop of _a is unfinished)"),
    ("loop_ _a", "x: _a= (the loop of _a is unfinished)"),
    ("loop_ 1", "x: (a loop has no tags)"),
    ("save_y", `x: ("save_y" doesn't belong in a data block)`),
  )

  expect outline("data_w _a 1\ndata_x {damage}\ndata_y _a '2'") == ["w: _a=1", outlined, "y: _a=2"]
}

test "a text that never ends takes the rest of the file" {
  all = blocks("data_w _a 1\ndata_x _a\n;text\ndata_y _a 2\n")
  expect all.map(block => (block.name, block.takes_the_rest))
    == [(none, false), (some("w"), false), (some("x"), true)]
  expect (all[2].flaw else "").contains("never ends")
}

const pieces: List<Text> = [
  "_a", "loop_", "1", "?", "'", "\"", "#", ";", "é", "stop_", " ", " ", "\n", "\r",
]

test "whatever comes before a block, it's read or an endless text is reported" (seed: u32) {
  var rng = random.new(seed)
  noise = List.filled_by(rng.below(30), _ => pieces[rng.below(pieces.size)]).join("")
  text = "{noise}\ndata_last _a 1"
  expect outline(text) == ["last: _a=1"] or blocks(text).any(block => block.takes_the_rest)
}
