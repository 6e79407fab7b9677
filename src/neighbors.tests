import random
import ./samples { random_vector, triclinic }

test "the grid finds just the atoms that a look at every cell does" (seed: u32) {
  var rng = random.new(seed)
  var spots = List<Spot>()
  for _ in 0..1 + rng.below(40) {
    spots.push(Spot { element: 1 + rng.below(2), position: random_vector(edit rng) * 2.0 - 0.5 })
  }

  asked = Spot { element: 1, position: random_vector(edit rng) * 2.0 - 0.5 }
  reach = rng.float() * 5.0
  var expected = Map<Placed, F64>()
  for atom, spot in spots {
    for n in 0..729 {
      cell = steps(n % 9 - 4, n / 9 % 9 - 4, n / 81 - 4)
      distance = triclinic.apply(spot.position + cell.floats() - asked.position).length()
      if spot.element == 1 and distance <= reach { expected[Placed { atom, cell }] = distance }
    }
  }

  grid = Grid.new(triclinic, spots)
  var found = List<Placed>()
  grid.each_near(asked, reach, neighbor => found.push(neighbor.placed))
  expect found.size == expected.size and Set.of(found) == Set.of(expected.keys())
  expect grid.nearest(asked, reach).map(best => best.gap.length()) == expected.values().min()
}
