// The smallest ball around some points. When they're the gaps between paired atoms, its center is
// the shift that makes the widest gap least, and its radius is that gap.
import vectors { vec3 }
import extra/space { Mat3 }
import ./cells { Vector }

pub data Ball { center: Vector, radius: F64 }

const negligible = 1e-10  // In Å.

// Grows a small core of the points, by the one that's farthest out, until its ball holds them all.
pub fn smallest_around(points: [Vector]) -> Ball {
  require points.size > 0

  var core: List<Vector> = [points[0]]
  var ball = Ball { center: points[0], radius: 0.0 }
  loop {
    outlier = farthest(points, ball.center)
    radius = (outlier - ball.center).length()
    if radius <= ball.radius + negligible { return Ball { ..ball, radius } }
    ball = grown(core, outlier)
    core.push(outlier)
  }
}

fn farthest(points: [Vector], center: Vector) -> Vector {
  points.max_by(point => (point - center).length_squared()) else panic("there is a point")
}

// The new ball touches the outlier, and one, two or three points of the core.
fn grown(core: [Vector], outlier: Vector) -> Ball {
  var centers = List<Vector>()
  for i, first in core {
    a = first - outlier
    centers.push(outlier + a / 2.0)
    for j, second in core[..i] {
      b = second - outlier
      if equidistant(a, b, a.cross(b), 0.0) is some(center) { centers.push(outlier + center) }
      for third in core[..j] {
        c = third - outlier
        if equidistant(a, b, c, c.length_squared()) is some(center) {
          centers.push(outlier + center)
        }
      }
    }
  }

  balls = centers.map(center => {
    Ball {
      center,
      radius: max((farthest(core, center) - center).length(), (outlier - center).length()),
    }
  })

  balls.min_by(ball => ball.radius) else panic("the core has a point")
}

// The point that's as far from a and b as from zero, and whose dot product with c is half of
// `along`.
fn equidistant(a: Vector, b: Vector, c: Vector, along: F64) -> Vector? {
  solver = try Mat3 { x: a, y: b, z: c }.transpose().inverse()
  solver.apply(vec3(a.length_squared(), b.length_squared(), along) / 2.0)
}
