import random { Rng }
import vectors { vec3 }
import ./samples { random_vector }

// Each atom may take some partners, a few of them in two ways. The first has only a gap of zero.
// Gaps on a grid often tie.
fn random_choices(size: Int, is_on_grid: Bool, edit rng: Rng) -> List<Choice> {
  var choices: List<Choice> = [Choice { id: 0, atom: 0, partner: 0, gap: Vector.zero() }]
  for atom in 1..size {
    for _ in 0..rng.below(3) + rng.below(6) {
      rough = random_vector(edit rng) * 2.0 - 1.0
      gap = if is_on_grid { rough.map(n => (n * 2.0).round() / 2.0) } else { rough }
      choices.push(Choice { id: choices.size, atom, partner: rng.below(size), gap })
    }
  }

  choices
}

fn least_radius_by_trying_all(choices: [Choice], size: Int, chosen: [Choice]) -> F64 {
  if chosen.size == size {
    return balls.smallest_around(chosen.map(one => one.gap)).radius
  }

  var least = F64.infinity()
  for choice in choices {
    if choice.atom == chosen.size and chosen.all(one => one.partner != choice.partner) {
      least = min(least, least_radius_by_trying_all(choices, size, chosen + [choice]))
    }
  }

  least
}

test "an atom gives up its nearest partner if that makes the widest gap less" {
  choices = [
    Choice { id: 0, atom: 0, partner: 0, gap: vec3(0.0, 0.0, 0.0) },
    Choice { id: 1, atom: 1, partner: 1, gap: vec3(-0.44, 0.0, 0.0) },
    Choice { id: 2, atom: 1, partner: 2, gap: vec3(0.56, 0.0, 0.0) },
    Choice { id: 3, atom: 2, partner: 1, gap: vec3(0.56, 0.0, 0.0) },
    Choice { id: 4, atom: 2, partner: 2, gap: vec3(0.0, 0.6, 0.0) },
  ]

  var budget = Budget { steps: 10_000 }
  expect closest(choices, 3, 0.5, edit budget)?.chosen.map(one => one.id) == [0, 2, 3]
  expect closest(choices, 3, 0.279, edit budget) is none and not budget.is_overdrawn()
}

test "the closest assignment is found, or else the budget is overdrawn" (
  seed: u32,
  is_on_grid: Bool,
) {
  var rng = random.new(seed)
  for _ in 0..20 {
    (size, limit) = (1 + rng.below(7), 0.5 + rng.float())
    choices = random_choices(size, is_on_grid, edit rng)
    least = least_radius_by_trying_all(choices, size, [])
    for steps in [rng.below(3000), 1_000_000] {
      var budget = Budget { steps }
      found = closest(choices, size, limit, edit budget)
      if found is some(best) {
        expect best.chosen.map(one => one.atom) == List.filled_by(size, atom => atom)
        expect Set.of(best.chosen.map(one => one.partner)).size == size
        expect best.chosen.all(one => (one.gap - best.ball.center).length() <= best.ball.radius)
        expect best.ball.radius <= limit + 1e-9
      }

      if budget.is_overdrawn() {
        expect steps < 3000
      } else if least <= limit {
        expect found is some(best) and best.ball.radius <= least + 0.000501
      }
    }
  }
}
