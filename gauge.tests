import random
import vectors { vec3 }
import ./model
import ./samples
import ./test/meshes

const upward = vec3(0.0, 0.0, 1.0)

test "an upright tank's level is in proportion to what it holds" {
  gauge = Gauge.new(Polyhedron.box(vec3(0.0, 0.0, 10.0), vec3(2.0, 1.0, 14.0)), upward)
  fraction = each(0.0, 0.125, 0.5, 0.75, 1.0)
  expect gauge.plane_at(fraction) == Plane { normal: upward, height: 10.0 + 4.0 * fraction }
}

test "a cube on its corner fills as a cube root, and is half full at its center" {
  gauge = Gauge.new(samples.cube(), vec3(1.0, 1.0, 1.0))
  (fraction, coordinate_sum) =
    each((1.0 / 48.0, 0.5), (1.0 / 6.0, 1.0), (0.5, 1.5), (5.0 / 6.0, 2.0))
  expect gauge.plane_at(fraction).height.is_near(coordinate_sum / F64(3).sqrt(), 1e-15)
}

test "an empty or a full solid has its plane at the very tip" {
  gauge = Gauge.new(samples.globe(2, 4), upward)
  expect gauge.plane_at(0.0).height == -1.0
  expect gauge.plane_at(1.0).height == 1.0
}

test "a direction's length doesn't matter" {
  gauge = Gauge.new(samples.cube(), vec3(0.0, 1.0, -1.0) * each(5e-324, 1e-200, 7.0, 1.7e308))
  expect gauge.plane_at(0.3) == Gauge.new(samples.cube(), vec3(0.0, 1.0, -1.0)).plane_at(0.3)
}

test "a direction or a fraction that makes no sense is refused" {
  direction = vec3(0.0, each(0.0, F64.nan(), F64.infinity()), 0.0)
  expect Gauge.new(samples.cube(), direction) fails :bad_direction

  fraction = each(-5e-324, F64(1).nextafter(2.0), F64.nan(), F64.infinity())
  expect Gauge.new(samples.cube(), upward).plane_at(fraction) fails :bad_fraction
}

test "the volume below the plane is within tolerance" (seed: u32) {
  var rng = random.new(seed)
  solid = samples.any_solid(edit rng)
  gauge = Gauge.new(solid, samples.awkward_direction(solid, edit rng))
  limit = model.rounding_limit(solid)
  expect limit <= solid.tolerance() <= 6.0 * limit
  for _ in 0..10 {
    fraction = samples.awkward_fraction(edit rng)
    expect model.fraction_below(solid, gauge.plane_at(fraction)).is_near(fraction, limit)
  }
}

test "a compact solid near the origin is cut to 14 decimals" (seed: u32) {
  var rng = random.new(seed)
  solid = samples.turned(samples.any_shape(edit rng), edit rng)
  fraction = samples.awkward_fraction(edit rng)
  plane = Gauge.new(solid, samples.awkward_direction(solid, edit rng)).plane_at(fraction)
  expect model.fraction_below(solid, plane).is_near(fraction, 1e-14)
  expect solid.tolerance() < 1e-11
}

test "the next greater F64 never lowers the plane" (seed: u32) {
  var rng = random.new(seed)
  solid = samples.any_solid(edit rng)
  gauge = Gauge.new(solid, samples.awkward_direction(solid, edit rng))

  // Where one slice meets the next, two cubics have to agree.
  level = gauge.levels[rng.below(gauge.levels.size)]
  seam = model.fraction_below(solid, Plane { normal: gauge.up, height: level })
  for start in [samples.awkward_fraction(edit rng), (seam - 1e-15).clamp(0.0, 1.0)] {
    var fraction = start
    for _ in 0..30 {
      next = fraction.nextafter(1.0)
      expect gauge.plane_at(fraction).height <= gauge.plane_at(next).height
      fraction = next
    }
  }
}

test "a warped solid is gauged rightly when its faces are listed clockwise" {
  cube = samples.cube()
  var vertices = copy cube.vertices
  vertices[7].z += 0.001
  solid = Polyhedron.new(vertices, cube.faces.map(face => face.reversed()), precision: 0.001)
  plane = Gauge.new(solid, upward).plane_at(0.9)
  expect model.fraction_below(solid, plane).is_near(0.9, 1e-14)
  expect solid.volume.is_near(model.volume(solid), 1e-14)
}

test "a height in a tilted tank gives the fraction below it" {
  gauge = Gauge.new(samples.box_tank(), vec3(3.0, 0.0, 4.0))
  (height, fraction) = each((0.4, 1.0 / 12.0), (0.8, 1.0 / 3.0), (1.0, 0.5), (1.4, 13.0 / 16.0))
  expect gauge.fraction_at(height).is_near(fraction, 1e-15)
}

test "a height outside the tank gives exactly 0 or 1, unless it isn't finite" {
  gauge = Gauge.new(samples.box_tank(), vec3(3.0, 0.0, 4.0))
  expect [F64.min_value(), -5.0, 0.0].all(height => gauge.fraction_at(height) == 0.0)
  expect [7.0, F64.max_value()].all(height => gauge.fraction_at(height) == 1.0)
  expect gauge.fraction_at(each(F64.infinity(), -F64.infinity(), F64.nan())) fails :bad_height
}

test "the lowest vertex gives exactly 0, and the highest exactly 1" (seed: u32) {
  var rng = random.new(seed)
  solid = samples.any_solid(edit rng)
  gauge = Gauge.new(solid, samples.awkward_direction(solid, edit rng))
  heights = solid.vertices.map(vertex => vertex.dot(gauge.up)).sorted_by(height => height)
  expect gauge.fraction_at(heights[0]) == 0.0
  expect gauge.fraction_at(heights[heights.size - 1]) == 1.0
}

test "the fraction below a height is the true one, and undoes placing a plane" (seed: u32) {
  var rng = random.new(seed)
  solid = samples.any_solid(edit rng)
  gauge = Gauge.new(solid, samples.awkward_direction(solid, edit rng))
  limit = model.rounding_limit(solid)
  for _ in 0..10 {
    level = Plane { normal: gauge.up, height: samples.awkward_height(solid, gauge.up, edit rng) }
    expect gauge.fraction_at(level.height).is_near(model.fraction_below(solid, level), limit)

    fraction = samples.awkward_fraction(edit rng)
    expect gauge.fraction_at(gauge.plane_at(fraction).height).is_near(fraction, limit)
  }
}

test "a rounded solid's fraction is within tolerance of the one that it stands for" (seed: u32) {
  var rng = random.new(seed)
  exact = samples.turned(samples.any_shape(edit rng), edit rng)
  solid = Polyhedron.new(meshes.rounded(exact.vertices, 4), exact.faces, precision: 1e-4)
  gauge = Gauge.new(solid, samples.awkward_direction(solid, edit rng))
  level = Plane { normal: gauge.up, height: samples.awkward_height(solid, gauge.up, edit rng) }
  fraction = gauge.fraction_at(level.height)
  expect fraction.is_near(model.fraction_below(solid, level), model.rounding_limit(solid))
  expect fraction.is_near(model.fraction_below(exact, level), solid.tolerance())
}

test "the next higher F64 never gives a smaller fraction" (seed: u32) {
  var rng = random.new(seed)
  solid = samples.any_solid(edit rng)
  gauge = Gauge.new(solid, samples.awkward_direction(solid, edit rng))
  var height = samples.awkward_height(solid, gauge.up, edit rng)
  for _ in 0..15 { height = height.nextafter(-F64.infinity()) }
  for _ in 0..30 {
    next = height.nextafter(F64.infinity())
    expect 0.0 <= gauge.fraction_at(height) <= gauge.fraction_at(next) <= 1.0
    height = next
  }
}

test "heights get the same fractions together as alone, even on a level or repeated" (seed: u32) {
  var rng = random.new(seed)
  solid = samples.any_solid(edit rng)
  gauge = Gauge.new(solid, samples.awkward_direction(solid, edit rng))
  heights = List
    .filled_by(rng.below(20), _ => samples.awkward_height(solid, gauge.up, edit rng))
    .sorted_by(height => height)
  expect gauge.fractions_at(heights) == heights.map(height => gauge.fraction_at(height))
}
