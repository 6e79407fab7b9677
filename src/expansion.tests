import random
import vectors { vec3 }
import ./samples { atom_at, box, face_centered_operations, random_vector }

fn parsed(text: Str) -> List<Operation> { text.words().map(word => symmetry.parse(word)) }

const cube = box(10.0, 10.0, 10.0)

test "atoms are numbered by site and then by operation, and aren't wrapped" {
  sites = [atom_at(17, vec3(0.25, 0.0, 2.125)), atom_at(8, vec3(0.5, 0.0, 0.0))]
  expect atoms(cube, sites, parsed("x,y,z -x,-y,-z"))
    == [sites[0], atom_at(17, vec3(-0.25, 0.0, -2.125)), sites[1]]
  expect atoms(cube, sites.reversed(), parsed("-x,-y,-z x,y,z"))
    == [atom_at(8, vec3(-0.5, 0.0, 0.0)), atom_at(17, vec3(-0.25, 0.0, -2.125)), sites[0]]
}

test "a site that's nearly on a mirror is one atom, and one that's further off is disorder" {
  mirror = parsed("x,y,z x,y,-z")
  expect atoms(cube, [atom_at(8, vec3(0.0, 0.0, 1.496))], mirror)
    == [atom_at(8, vec3(0.0, 0.0, 1.5))]
  expect atoms(cube, [atom_at(8, vec3(0.0, 0.0, 1.49))], mirror) is none
}

test "a copy or a mean beyond the limit is refused, whichever is written first" {
  (last, near) = (atom_at(8, vec3(1000.0, 0.0, 0.0)), atom_at(8, vec3(0.002, 0.0, 0.0)))
  expect atoms(cube, [last], parsed("x,y,z")) == [last]
  expect atoms(cube, [last], parsed(each("x,y,z x+1/2,y,z", "x+1/2,y,z x,y,z"))) fails _
  expect atoms(cube, each([last, near], [near, last]), parsed("x,y,z")) fails _
}

test "a face-centered cube has 4, 8, 24 or 192 copies of a site" {
  operations = parsed(face_centered_operations().join(" "))
  (position, count) = each(
    (vec3(0.0, 0.0, 0.0), 4),
    (vec3(0.2501, 0.25, 0.2499), 8),
    (vec3(0.2, 0.0, 0.0), 24),
    (vec3(0.04, 0.11, 0.19), 192),
  )

  expect atoms(cube, [atom_at(8, position)], operations)?.size == count
}

test "reordering sites and operations gives the same atoms, or the same disorder" (seed: u32) {
  var rng = random.new(seed)
  var operations =
    parsed("x,y,z -y,x,z+1/2 -x,-y,z y,-x,z+1/2 x,y,-z -y,x,1/2-z -x,-y,-z y,-x,1/2-z")
  var sites = List.filled_by(1 + rng.below(3), _ => {
    rough = random_vector(edit rng).map(n => (n * 4.0).round() / 4.0)
    atom_at(7 + rng.below(2), rough + random_vector(edit rng) * 0.005)
  })

  before = atoms(cube, sites, operations)
  rng.shuffle(edit sites)
  rng.shuffle(edit operations)
  expect atoms(cube, sites, operations).map(all => standard.form(all))
    == before.map(all => standard.form(all))
}
