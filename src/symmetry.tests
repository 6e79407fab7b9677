import random
import ./samples { face_centered_operations }

const tenth = whole_cell / 10

// Where an operation takes (0.1, 0.2, 0.4).
fn image(text: Str) -> [F64; 3]? {
  site = Atom { element: 1, x: tenth, y: 2 * tenth, z: 4 * tenth }
  at = (try parse(text).copy_of(site)).position()
  [at.x, at.y, at.z]
}

expect parse(each("x,y,z", " +X , Y,\tz ", "x+0,1*y,z+y-y")) == identity
expect image("-y, x-y, 1/2+Z") == [-0.2, -0.1, 0.9]
expect image(each("x+0.5,z,y", ".5+x,z,y", "x + 1 / 2,z,y", "1-1/2+x,z,y")) == [0.6, 0.4, 0.2]
expect image("x+2y, -2*y-1/4, z+3") == [0.5, -0.65, 3.4]
expect image("x+2/3,y,z") == [0.766666666666667, 0.2, 0.4]
expect image("x+1000,y,z") is none

expect parse(each("", "x,y", "x,y,z,x", "x,,z", "a,b,c", "x+,y,z", "--x,y,z", "xy,y,z")) fails _
expect parse(each("x+1/0", "x/2", "1/2x", "x 1/2", "*x", "1001x", "x+1001", "x+é") + ",y,z") fails _
expect parse("x+9223372036854775807/1,y,z") fails _

fn forms_group(text: Str) -> Bool { is_group(text.words().map(word => parse(word))) }

expect forms_group(
  each(
    "x,y,z",
    "x,y,z x,y,z -x,-y,-z",
    "x+1,y,z -x+5/2,y-1/2,-z",
    "x,y,z x+2y,-y,z",
    "x,y,z -y,x-y,z+1/3 y-x,-x,z+2/3",
    "x,y,z -y,x-y,z+0.333 y-x,-x,z+0.667",
    "x,y,z x+0.5005,y,z",
    "x,y,z x+0.4995,y,z",
  )
)

expect not forms_group(
  each(
    "",
    "-x,-y,-z",
    "x,y,z -y,x,z",
    "x,y,z x,x,z",
    "x,y,z 0,0,0",
    "x,y,z 1000x+999y,x+y,z",
    "x,y,z -y,x-y,z+0.33 y-x,-x,z+0.67",
    "x,y,z x+0.50051,y,z",
  )
)

test "a large group is one, until any operation is left out" {
  var operations = face_centered_operations().map(text => parse(text))
  expect is_exactly_closed(Set.of(operations)) and is_group(operations)
  _ = operations.remove(each(0..192))
  expect not is_group(operations)
}

test "the shortcut agrees with trying every pair, in any order" (seed: u32) {
  var rng = random.new(seed)
  all = face_centered_operations().map(text => parse(text))

  // A round of products makes a group of some of these, and leaves others short of one.
  var members = Set.of([identity, all[rng.below(192)], all[rng.below(192)]])
  for _ in 0..rng.below(4) {
    so_far = members.keys()
    for first in so_far { members.extend(so_far.map(second => second.after(first))) }
  }

  var shuffled = members.keys()
  rng.shuffle(edit shuffled)
  expect is_exactly_closed(Set.of(shuffled)) == is_nearly_closed(members)
}
