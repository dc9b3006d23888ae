import random
import vectors { vec3 }
import ./samples

test "a convex hull turns left at each corner, and leaves out no point" (seed: u32) {
  var rng = random.new(seed)

  // Whole coordinates make points that repeat or are in a line, and leave nothing to round.
  normal = vec3(F64(rng.between(-2, 2)), F64(rng.between(-2, 2)), each(1.0, -1.0))
  points = List.filled_by(rng.below(12), _ => {
    (x, y) = (F64(rng.below(4)), F64(rng.below(4)))
    vec3(x, y, -(normal.x * x + normal.y * y) / normal.z)
  })

  hull = convex_hull(points, normal)
  is_in_a_line =
    points.all(a => points.all(b => samples.area_of([points[0], a, b]).length() == 0.0))
  expect hull.is_empty() == is_in_a_line
  for i, from in hull {
    (to, next) = (hull[(i + 1) % hull.size], hull[(i + 2) % hull.size])
    expect points.has(from) and samples.area_of([from, to, next]).dot(normal) > 0.0
    expect points.all(point => samples.area_of([from, to, point]).dot(normal) >= 0.0)
  }
}

test "rounding that moves the points a little changes their hull's area only a little" (seed: u32) {
  var rng = random.new(seed)
  normal = samples.awkward_direction(samples.cube(), edit rng)
  across = vec3(0.0, normal.z, -normal.y).normalize() else vec3(0.0, 1.0, 0.0)
  first = if rng.chance(0.5) { across } else { normal.cross(samples.any_direction(edit rng)) }
  second = normal.cross(first)

  // They fill a rectangle of 3 by 3 steps, so each of its sides has four that are nearly in a line.
  points = List.filled_by(
    16,
    i => first * F64(i % 4) + second * F64(i / 4) + samples.any_direction(edit rng) * 1e-15,
  )
  expect (samples.area_of(convex_hull(points, normal)) - first.cross(second) * 9.0).length() < 1e-12
}
