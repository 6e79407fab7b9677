// Reads one line of a JSON Lines file, such as
// {"id": "CsCl", "cell": [[4,0,0], [0,4,0], [0,0,4]], "atoms": [["Cs",0,0,0], ["Cl",0.5,0.5,0.5]]}
import json
import vectors { vec3 }
import extra/space { Mat3 }
import ./cells { Vector }
import ./structures { Atom, Invalid, Structure, parse_coordinate, parse_element }

pub fn parse(line: [u8]) -> Structure {
  read_structure(line) catch json.Error(e) { fail Invalid { reason: "{e}" } }
}

fn read_structure(line: [u8]) -> Structure {
  record = json.parse(line)
  name = record.at("id").text(1)
  axes = record.at("cell").list(3, 3, axis => read_axis(axis))
  var atoms = List<Atom>()
  for atom in record.at("atoms").items() { atoms.push(read_atom(atom)) }
  Structure.new(name, Mat3 { x: axes[0], y: axes[1], z: axes[2] }, atoms)
}

fn read_axis(axis: json.Node) -> Vector {
  parts = axis.list(3, 3, part => part.float())
  vec3(parts[0], parts[1], parts[2])
}

fn read_atom(atom: json.Node) -> Atom {
  // A fifth item might be an occupancy, which mustn't be ignored.
  if atom.items().count() != 4 { fail atom.error("must be [element, x, y, z]") }
  Atom {
    element: parse_element(atom.item(0).text()),
    x: parse_coordinate(atom.item(1).as_written()),
    y: parse_coordinate(atom.item(2).as_written()),
    z: parse_coordinate(atom.item(3).as_written()),
  }
}
