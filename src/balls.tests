import random
import ./samples { Small, random_vector }

test "a ball rests on two points, unless more are in its way" {
  ends = [vec3(-1.0, 0.0, 0.0), vec3(1.0, 0.0, 0.0)]
  expect smallest_around([ends[0]]).radius == 0.0
  expect smallest_around([vec3(0.0, 0.5, 0.0), ends[0], ends[1]]).radius.is_near(1.0, 1e-9)
  expect smallest_around([vec3(0.0, 2.0, 0.0), ends[0], ends[1]]).radius.is_near(1.25, 1e-9)
}

// Points on a small grid often coincide, or lie on one line, plane or circle.
test "no nudge of the center gives a smaller ball" (
  grid: List<[Small; 3]>,
  seed: u32,
  is_rough: Bool,
) {
  var rng = random.new(seed)
  var points = grid.map(n => vec3(F64(n[0]), F64(n[1]), F64(n[2])))
  points.push(vec3(0.0, 0.0, 0.0))
  if is_rough {
    for edit point in points { point = point + random_vector(edit rng) }
  }

  ball = smallest_around(points)
  expect points.all(point => (point - ball.center).length() <= ball.radius + 1e-12)
  for _ in 0..100 {
    nudged = ball.center + (random_vector(edit rng) - 0.5) * 1e-3
    expect points.any(point => (point - nudged).length() >= ball.radius - 1e-9)
  }
}
