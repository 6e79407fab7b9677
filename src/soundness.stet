// What a transformation promises, in terms that only claims use. Nothing here calls the program's
// own arithmetic, so a slip in that breaks a proof and can't change the promise. Keep it that way.
import ./integers { Basis }
import ./structures { Structure }
import ./transformations { Placed }

// The list has as many atoms as the repeated cell, and none twice, so it has each exactly once.
pub spec fn lists_each_once(placed: [Placed], structure: Structure, axes: Basis) -> Bool {
  placed.size > 0
    and placed.size == structure.atoms.size * cells_in(axes)
    and every one in placed { 0 <= one.atom < structure.atoms.size }
    and every later in 0..placed.size {
      every earlier in 0..later { not is_same_atom(placed[earlier], placed[later], axes) }
    }
}

// The volume of the new cell, counted in old ones.
pub spec fn cells_in(axes: Basis) -> Int {
  (a, b, c) = (axes.a, axes.b, axes.c)
  forward = a.x * b.y * c.z + a.y * b.z * c.x + a.z * b.x * c.y
  backward = a.z * b.y * c.x + a.x * b.z * c.y + a.y * b.x * c.z
  max(forward - backward, backward - forward)
}

// How many times each of the new axes is taken.
pub spec data Repeats { a: Int, b: Int, c: Int }

// Two copies of an atom are the same atom of the repeated cell if whole new axes lead between them.
pub spec fn is_same_atom(first: Placed, second: Placed, axes: Basis) -> Bool {
  first.atom == second.atom and any repeats: Repeats { leads(first, second, axes, repeats) }
}

pub spec fn leads(from: Placed, to: Placed, axes: Basis, repeats: Repeats) -> Bool {
  to.cell.x == from.cell.x + repeats.a * axes.a.x + repeats.b * axes.b.x + repeats.c * axes.c.x
    and to.cell.y
      == from.cell.y + repeats.a * axes.a.y + repeats.b * axes.b.y + repeats.c * axes.c.y
    and to.cell.z
      == from.cell.z + repeats.a * axes.a.z + repeats.b * axes.b.z + repeats.c * axes.c.z
}
