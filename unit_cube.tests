import random { Rng }
import ./cutting
import ./geometry { Plane }
import ./model
import ./samples { area_of }

const middle = vec3(0.5, 0.5, 0.5)

// Its parts are often zero, equal, or of very different sizes.
fn any_up(edit rng: Rng) -> Vector {
  var aim = samples.awkward_direction(samples.cube(), edit rng)
  if rng.chance(0.3) { aim.x *= samples.power_of_ten(edit rng, -320, 0) }
  if rng.chance(0.3) { aim.y *= samples.power_of_ten(edit rng, -20, 0) }
  geometry.unit(aim) else any_up(edit rng)
}

fn any_mixed_fraction(edit rng: Rng) -> F64 {
  samples.awkward_fraction(edit rng).clamp(5e-324, F64(1).nextafter(0.0))
}

test "a level plane's height is the fraction" {
  expect section(vec3(0.0, 0.0, 1.0), 0.25) == Section {
    offset: -0.25,
    corners: [
      vec3(1.0, 0.0, 0.25),
      vec3(1.0, 1.0, 0.25),
      vec3(0.0, 1.0, 0.25),
      vec3(0.0, 0.0, 0.25),
    ],
  }
}

test "a plane through vertices has each of them once" {
  (aim, corners) =
    each((vec3(1.0, 1.0, 0.0), 4), (vec3(1.0, -1.0, 2.0), 4), (vec3(1.0, 1.0, 1.0), 6))
  expect section(geometry.unit(aim) else panic("it isn't zero"), 0.5).corners.size == corners
}

test "the plane holds the fraction, and the corners are on it and on the cube's edges" (seed: u32) {
  var rng = random.new(seed)
  (up, fraction) = (any_up(edit rng), any_mixed_fraction(edit rng))
  found = section(up, fraction)
  plane = Plane { normal: up, height: up.dot(middle) + found.offset }
  expect model.fraction_below(samples.cube(), plane).is_near(fraction, 1e-14)

  expect 3 <= found.corners.size <= 6
  for corner in found.corners {
    parts = [corner.x, corner.y, corner.z]
    expect corner.dot(up).is_near(plane.height, 1e-15)
    expect parts.all(part => 0.0 <= part <= 1.0) and parts.count(part => 0.0 < part < 1.0) <= 1
  }
}

test "a tiny corner has the right size for its own scale" (seed: u32) {
  var rng = random.new(seed)
  up = geometry.unit(vec3(0.1 + rng.float(), 0.1 + rng.float(), 1.0)) else panic("it isn't zero")
  fraction = samples.power_of_ten(edit rng, -30, -4)
  [x, y, z] = section(up, fraction).corners else panic("it's a triangle")
  expect (x.x * y.y * z.z / 6.0 / fraction).is_near(1.0, 1e-14)
}

test "the section is the one that the general cut finds" (seed: u32) {
  var rng = random.new(seed)
  (up, fraction) = (any_up(edit rng), F64(rng.between(1, 1199)) / 1200.0)
  general = cutting.cut(samples.cube(), up, fraction)
  expect (area_of(section(up, fraction).corners) - area_of(general.face)).length() < 1e-12
}

test "a slightly greater fraction never lowers the plane" (seed: u32) {
  var rng = random.new(seed)
  up = any_up(edit rng)

  // The formula changes at each vertex.
  vertex = samples.cube().vertices[rng.below(8)]
  seam = model.fraction_below(samples.cube(), Plane { normal: up, height: vertex.dot(up) })
  for start in [any_mixed_fraction(edit rng), max(seam * (1.0 - 1e-13), 5e-324), 0.5 - 1e-13] {
    var fraction = start
    for _ in 0..100 {
      next = F64.from_bits(fraction.bits() + u64(1 + rng.below(64)))
      if next >= 1.0 { break }
      expect section(up, fraction).offset <= section(up, next).offset
      fraction = next
    }
  }
}
