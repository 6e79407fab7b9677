// Writes the files that the end-to-end tests read, and the entries that they expect.
import server/scenarios { run_command, write_file }

// A crystal with no symmetry, which fits a box of "4 5 6".
pub const alloy_atoms = `["Li",0,0,0],["Al",0.4,0.3,0.2],["Si",0.2,0.6,0.55]`

// A line of JSON for a crystal in a box, whose edges are given as in "4 5 6".
pub fn boxed(name: Str, edges: Str, atoms: Str = alloy_atoms) -> Text {
  [a, b, c] = edges.words().list() else panic("a box has three edges")
  "\{\"id\":\"{name}\",\"cell\":[[{a},0,0],[0,{b},0],[0,0,{c}]],\"atoms\":[{atoms}]}\n"
}

pub fn caesium_chloride(name: Str, edges: Str = "4.12 4.12 4.12") -> Text {
  boxed(name, edges, `["Cs",0,0,0],["Cl",0.5,0.5,0.5]`)
}

// The entry for a prediction that's written just as its reference is.
pub fn exact_match(heading: Str, reference: Str, pairs: Int) -> Text {
  """
    {heading}: match
      match with {reference}: atoms within 0.000 Å, strain 0.00%
        axes (a, b, c) -> (a, b, c), shift (0.0000, 0.0000, 0.0000), {pairs} pairs

    """
}

// Screens these lines of JSON, which all have to be readable.
pub fn report_on(references: [Text], runs: [Text], options: Str = "") -> Text {
  write_file("known.jsonl", references.join(""))
  write_file("runs.jsonl", runs.join(""))
  result = run_command("known.jsonl runs.jsonl {options}")
  expect result.exit_code == 0
  result.stdout
}

// The start of a data block, with its three lengths and then its three angles.
pub fn cif_block(name: Str, cell: Str) -> Text {
  tags = ["length_a", "length_b", "length_c", "angle_alpha", "angle_beta", "angle_gamma"]
  values = cell.words().list()
  "data_{name}\n" + List.filled_by(6, at => "_cell_{tags[at]} {values[at]}\n").join("")
}

pub fn cif_operations(operations: Str) -> Text {
  "loop_\n_symmetry_equiv_pos_as_xyz\n{operations.replace(" ", "\n")}\n"
}

pub const site_tags =
  "loop_\n_atom_site_label\n_atom_site_fract_x\n_atom_site_fract_y\n_atom_site_fract_z\n"

// The alloy again, for a CIF.
pub const alloy_cell = "4 5 6 90 90 90"
pub const alloy_sites = "Li1 0 0 0\nAl1 0.4 0.3 0.2\nSi1 0.2 0.6 0.55\n"

// Caesium chloride in a box with three different edges, for a CIF and as JSON.
pub const brick = "3.9 4.1 4.4 90 90 90"

pub fn brick_line(name: Str) -> Text { caesium_chloride(name, "3.9 4.1 4.4") }

pub const brick_sites = "Cs1 0 0 0\nCl1 0.5 0.5 0.5\n"
