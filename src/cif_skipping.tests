test "only a block with no sign of a crystal is skipped" {
  text = "data_a _title x data_b loop_ _x data_c _CELL_volume 9 data_d _atom_site_label C data_e\n;"
  expect cif_syntax.blocks(text).map(is_skipped) == [true, true, true, false, false, false]
}

fn skips(text: Str) -> List<Bool> { cif_syntax.blocks(text)[1..].map(is_skipped) }

test "a damaged block is reported if a line of any of its texts begins like a crystal" {
  line = each("_cell_length_a 3", " \t_CELL", "_Atom_Site_label")
  text = each(";{line}\n;", ";\nOn copper\n{line}\nmore\n;")
  block = each(
    "_title\n{text} stray",
    "stray _title\n{text}",
    "\n{text}",
    "loop_\n{text}",
    "loop_ _a _b\n;other\n; 1\n{text}",
  )

  file = "data_before stray\ndata_x {block}\ndata_after stray"
  expect skips(file.replace("\n", each("\n", "\r\n", "\r"))) == [true, false, true]
}

test "a block is still skipped if it isn't damaged, or no line of a text begins like a crystal" {
  block = each(
    "_title\n;\n_cell_length_a 3\n;",
    "_title\n;\nSee _cell_length_a\n# _cell\n_atom_type_symbol\n; stray",
    "_title '_cell_length_a' \"_atom_site_label\"",
  )

  expect skips("data_x {block}\ndata_y stray") == [true, true]
}
