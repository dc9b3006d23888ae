import math
import random { Rng }
import ./geometry { Extent }
import ./model
import ./samples { area_of }

// Its cells have unequal sides, and fractions that follow no pattern.
fn any_grid(edit rng: Rng) -> Grid {
  counts = [1 + rng.below(4), 1 + rng.below(4), 1 + rng.below(4)]
  fractions = List.filled_by(counts[0] * counts[1] * counts[2], _ => {
    if rng.chance(0.5) { F64(rng.below(2)) } else { samples.awkward_fraction(edit rng) }
  })

  scale = samples.power_of_ten(edit rng, -30, 30)
  spacing = vec3(0.1 + rng.float(), 0.1 + rng.float(), 0.1 + rng.float()) * scale
  Grid.new(counts, fractions, spacing, samples.any_direction(edit rng) * (10.0 * scale))
}

test "a still surface is a level facet in each cell of one layer" {
  cells = Grid.new(
    [2, 1, 3],
    [1.0, 1.0, 0.25, 0.25, 0.0, 0.0],
    spacing: vec3(1.0, 2.0, 4.0),
    origin: vec3(0.0, 0.0, 10.0),
  )
  facets = reconstruct(cells)
  expect facets.map(facet => facet.cell) == [[0, 0, 1], [1, 0, 1]]
  expect facets[1] == Facet {
    cell: [1, 0, 1],
    index: 3,
    plane: Plane { normal: vec3(0.0, 0.0, 1.0), height: 15.0 },
    corners: [
      vec3(2.0, 0.0, 15.0),
      vec3(2.0, 2.0, 15.0),
      vec3(1.0, 2.0, 15.0),
      vec3(1.0, 0.0, 15.0),
    ],
    is_unclear: false,
  }
}

test "empty and full cells get no facet, even side by side" {
  expect reconstruct(Grid.new([4, 1, 1], [0.0, 1.0, -0.0, 1.0])).is_empty()
  expect reconstruct(Grid.new([0, 0, 0], [])).is_empty()
}

test "the least and the greatest mixed fractions still get a facet" {
  fraction = each(5e-324, F64(1).nextafter(0.0))
  facets = reconstruct(Grid.new([2, 2, 1], [1.0, fraction, fraction, 0.0]))
  expect facets.map(facet => facet.index) == [1, 2]
}

test "a lone droplet is flagged, and gets a level facet that holds its volume" {
  facets =
    reconstruct(Grid.new([3, 3, 3], List.filled_by(27, i => if i == 13 { 0.25 } else { 0.0 })))
  expect facets.size == 1 and facets[0].is_unclear
  expect facets[0].plane == Plane { normal: vec3(0.0, 0.0, 1.0), height: 1.25 }
}

test "each mixed cell gets one facet, which cuts off its fraction" (seed: u32) {
  var rng = random.new(seed)
  cells = any_grid(edit rng)
  facets = reconstruct(cells)
  expect facets.size == cells.fractions.count(fraction => fraction != 0.0 and fraction != 1.0)
  for facet in facets {
    [x, y, z] = facet.cell
    expect facet.index == x + cells.counts[0] * (y + cells.counts[1] * z)
    box = samples.cell_box(facet.cell, cells.spacing, cells.origin)
    expect model.fraction_below(box, facet.plane)
      .is_near(cells.fractions[facet.index], model.rounding_limit(box))

    // The corners are on the plane and in the cell, and run the right way.
    slack = 1e-14 * Extent.of(box.vertices).reach
    for corner in facet.corners {
      expect corner.dot(facet.plane.normal).is_near(facet.plane.height, slack)
      expect (corner.max(box.vertices[0]).min(box.vertices[7]) - corner).length() <= slack
    }

    if 1e-6 < cells.fractions[facet.index] < 1.0 - 1e-6 {
      expect area_of(facet.corners).dot(facet.plane.normal) > 0.0
    }
  }
}

test "cells of any proportions get the right facets, unless their grid is refused" (seed: u32) {
  var rng = random.new(seed)
  plain = any_grid(edit rng)
  sides = List.filled_by(3, _ => samples.power_of_ten(edit rng, -307, 307))
  spacing = vec3(sides[0], sides[1], sides[2])
  counts = [Int(plain.counts[0]), Int(plain.counts[1]), Int(plain.counts[2])]
  cells = Grid.new(counts, plain.fractions, spacing) catch :bad_spacing {
    expect sides.any(side => spacing.max_abs_component() / side > 1e307)
    return
  }

  // Measured in cells, each is a unit cube.
  for facet in reconstruct(cells) {
    plane = Plane { normal: facet.plane.normal * spacing, height: facet.plane.height }
    box = samples.cell_box(facet.cell, vec3(1.0, 1.0, 1.0), Point.zero())
    expect model.fraction_below(box, plane)
      .is_near(cells.fractions[facet.index], model.rounding_limit(box))
  }
}

test "filling an inner cell by a hair raises its facet, or leaves it" (seed: u32) {
  var rng = random.new(seed)
  up = samples.any_direction(edit rng)
  cells = samples.filled_to([3, 3, 3], samples.plane_through(vec3(1.5, 1.5, 1.5), up))
  var fractions = copy cells.fractions, planes = List<Plane>()
  fractions[13] = 0.4 + 0.2 * rng.float()
  for _ in 0..8 {
    fractions[13] = fractions[13].nextafter(1.0)
    facet = reconstruct(Grid.new([3, 3, 3], fractions)).first_where(found => found.index == 13)
      else panic("the cell is mixed")
    planes.push(facet.plane)
  }

  expect planes.all(plane => plane.normal == planes[0].normal)
  expect planes.map(plane => plane.height).is_sorted()
}

test "a flat surface is rebuilt exactly, away from the walls" (seed: u32) {
  var rng = random.new(seed)
  spacing = vec3(0.5 + rng.float(), 0.5 + rng.float(), 0.5 + rng.float())
  up = geometry.unit(samples.awkward_direction(samples.cube(), edit rng))
    else panic("it isn't zero")
  within = vec3(0.1, 0.1, 0.1) + vec3(rng.float(), rng.float(), rng.float()) * 0.8
  plane = samples.plane_through((within + 4.0) * spacing, up)

  facets = reconstruct(samples.filled_to([9, 9, 9], plane, spacing))
  expect facets.all(facet => not facet.is_unclear)
  middle = facets.first_where(facet => facet.cell == [4, 4, 4]) else panic("the plane crosses it")
  expect (middle.plane.normal - up).length() < 1e-12
  expect middle.plane.height.is_near(plane.height, 1e-11)
}

// Checks that every facet is clear, and lies in a plane whose normal may have any length.
fn check_flat(facets: [Facet], truth: Plane) {
  for facet in facets {
    expect not facet.is_unclear
    expect (facet.plane.normal - truth.normal / truth.normal.length()).length() < 1e-12
    expect facet.plane.height.is_near(truth.height / truth.normal.length(), 1e-11)
  }
}

test "a puddle on the floor, and a gap under the ceiling, have their true slope" {
  puddle = [0.09, 0.07, 0.05, 0.03, 0.01] + List.filled(10, 0.0)
  gap = List.filled(10, 1.0) + [0.99, 0.97, 0.95, 0.93, 0.91]
  (fractions, height) = each((puddle, 0.1), (gap, 3.0))
  facets = reconstruct(Grid.new([5, 1, 3], fractions))
  expect facets.size == 5
  check_flat(facets, Plane { normal: vec3(0.02, 0.0, 1.0), height })
}

test "a film on a side wall has its true slope" {
  film = List.filled_by(27, i => {
    if i % 3 == 0 { 0.275 + 0.05 * F64(i / 3 % 3) + 0.1 * F64(i / 9) } else { 0.0 }
  })

  facets = reconstruct(Grid.new([3, 3, 3], film))
  expect facets.size == 9
  check_flat(facets, Plane { normal: vec3(1.0, -0.05, -0.1), height: 0.2 })
}

test "a gentle, flat surface between two opposite walls is rebuilt exactly in every cell" (
  seed: u32,
) {
  var rng = random.new(seed)
  vertical = rng.below(3)
  var counts = [1 + rng.below(5), 1 + rng.below(5), 1 + rng.below(5)], slopes = [0.0; 3]
  counts[vertical] = 2 + rng.below(5)
  for axis in 0..3 {
    if axis == vertical or counts[axis] == 1 or rng.chance(0.3) { continue }
    slopes[axis] = [0.4999, 0.5 * rng.float(), samples.power_of_ten(edit rng, -9, -1)][rng.below(3)]
    if rng.chance(0.5) { slopes[axis] = -slopes[axis] }
  }

  // The surface may touch either wall or both, or be any distance from them.
  sides = vec3(F64(counts[0]), F64(counts[1]), F64(counts[2]))
  rise = vec3(slopes[0], slopes[1], slopes[2]).abs().dot(sides)
  for edit slope in slopes { slope *= min(1.0, F64(counts[vertical]) / rise) }
  room = max(F64(counts[vertical]) - rise, 0.0)
  gap = room * [0.0, rng.float(), samples.power_of_ten(edit rng, -9, 0)][rng.below(3)]
  lowest = if rng.chance(0.5) { gap } else { room - gap }
  height = lowest + vec3(slopes[0], slopes[1], slopes[2]).max(Vector.zero()).dot(sides)
  slopes[vertical] = 1.0

  spacing = vec3(0.5 + rng.float(), 0.5 + rng.float(), 0.5 + rng.float())
  side = each(1.0, -1.0)
  truth = Plane {
    normal: vec3(slopes[0], slopes[1], slopes[2]) / spacing * side,
    height: height * side,
  }

  // A sliver's last digit can move its plane a long way, so heights are left to the test of
  // volumes.
  for facet in reconstruct(samples.filled_to(counts, truth, spacing)) {
    expect not facet.is_unclear
    expect (facet.plane.normal - truth.normal / truth.normal.length()).length() < 1e-12
  }
}

test "a surface that runs into a wall is within the README's limits" {
  var rng = random.new(1), errors = [List<F64>(), List<F64>(), List<F64>()]
  for _ in 0..100 {
    up = samples.any_direction(edit rng)
    within = vec3(rng.float(), rng.float(), rng.float()) * 6.0
    for facet in reconstruct(samples.filled_to([6, 6, 6], samples.plane_through(within, up))) {
      depth = facet.cell.map(at => min(at, 5 - at)).min() else panic("there are three")
      errors[depth].push((2.0 * ((facet.plane.normal - up).length() / 2.0).asin()).to_degrees())
    }
  }

  for depth, (worst, mean) in [(73.0, 4.0), (2.0, 0.1), (1.2, 0.1)] {
    expect errors[depth].all(error => error < worst)
    expect math.sum_of(errors[depth], error => error) < mean * F64(errors[depth].size)
  }
}

test "a surface through the grid's points lists each corner once" {
  fractions = List.filled_by(11 * 11 * 11, i => {
    s = i % 11 + i / 11 % 11 + 2 * (i / 121)
    [1.0, 11.0 / 12.0, 0.5, 1.0 / 12.0, 0.0][(s - 18).clamp(0, 4)]
  })

  facets = reconstruct(Grid.new([11, 11, 11], fractions))
  expect facets.size == 181
  for facet in facets {
    expect facet.corners.all(a => facet.corners.count(b => (a - b).length() < 1e-9) == 1)
  }

  corners = facets.first_where(facet => facet.cell == [5, 6, 4])?.corners else panic("it's mixed")
  wanted = [vec3(5.0, 7.0, 5.0), vec3(6.0, 6.0, 5.0), vec3(6.0, 7.0, 4.5)]
  expect corners.size == 3 and wanted.all(a => corners.any(b => (a - b).length() < 1e-14))
}

// Counts the corners where `normal.dot(p) == height` meets the unit cube, in whole numbers.
fn exact_corner_count(normal: [Int; 3], height: Int) -> Int {
  depths = List.filled_by(8, i => height - [0, 1, 2].sum(axis => normal[axis] * ((i >> axis) & 1)))
  var count = depths.count(depth => depth == 0)
  for i, depth in depths {
    count += [1, 2, 4].count(bit => (i & bit) == 0 and depth * depths[i | bit] < 0)
  }

  count
}

test "any plane through the grid's points gives just its true corners, wherever the grid is" (
  seed: u32,
) {
  var rng = random.new(seed)
  top = [3, 12, 200][rng.below(3)]
  whole = [rng.between(-top, top), rng.between(-top, top), rng.between(1, top)]
  normal = vec3(F64(whole[0]), F64(whole[1]), F64(whole[2]))
  fractions =
    samples.filled_to([8, 8, 8], samples.plane_through(vec3(4.0, 4.0, 4.0), normal)).fractions
  spacing = vec3(0.1 + rng.float(), 0.1 + rng.float(), 0.1 + rng.float())
    * samples.power_of_ten(edit rng, -9, 9)
  origin = spacing * [0.0, -4.0, samples.power_of_ten(edit rng, 0, 9)][rng.below(3)]
  for facet in reconstruct(Grid.new([8, 8, 8], fractions, spacing, origin)) {
    // Nearer the walls, the facet may not be in that plane.
    if not facet.cell.all(at => at == 3 or at == 4) { continue }
    height = [0, 1, 2].sum(axis => whole[axis] * (4 - facet.cell[axis]))
    expect facet.corners.size == exact_corner_count(whole, height)
  }
}

test "no two corners of a facet are within rounding, unless it has only three" (seed: u32) {
  var rng = random.new(seed)
  cells = any_grid(edit rng)
  for facet in reconstruct(cells) {
    if facet.corners.size == 3 { continue }
    for a in facet.corners {
      rounding = (a.abs() + cells.spacing) * (2.0 * F64.epsilon())
      expect facet.corners.count(b => ((a - b) / rounding).max_abs_component() <= 1.0) == 1
    }
  }
}

test "corners that are close, but farther apart than rounding, are both kept" {
  plane = Plane { normal: vec3(1.0, 1.0, 2.0), height: 16.0 + 1e-12 }
  facet =
    reconstruct(samples.filled_to([8, 8, 8], plane)).first_where(found => found.cell == [3, 4, 4])
  expect facet?.corners.size == 5
}

// A flat facet sags, and takes its slope from the middle of its column. Both errors shrink in step
// with the ball's curvature.
test "a ball is rebuilt with the right area, and more closely the more cells it spans" {
  count = each(20, 36)
  radius = F64(count) / 2.0 - 2.0
  center = vec3(2.1, 1.8, 2.3) + vec3(radius, radius, radius)
  facets = reconstruct(ball(count, center, radius))
  for facet in facets {
    expect not facet.is_unclear
    expect facet.corners.all(corner => (corner - center).length().is_near(radius, 0.8 / radius))
    expect facet.plane.normal.dot(facet.corners[0] - center) > 0.0
  }

  area = math.sum_of(facets, facet => area_of(facet.corners).length())
  expect (area / (4.0 * math.pi * radius * radius)).is_near(1.0, 0.01)
}

// Each fraction is the mean of the ball's chords through the cell, along z.
fn ball(count: Size, center: Point, radius: F64) -> Grid {
  fractions = List.filled_by(count * count * count, i => {
    low = vec3(F64(i % count), F64(i / count % count), F64(i / count / count)) - center
    distance = (low + 0.5).length()
    if (distance - radius).abs() > 0.9 { return F64(Int(distance < radius)) }
    var sum = 0.0
    for k in 0..1024 {
      (x, y) = (low.x + (F64(k % 32) + 0.5) / 32.0, low.y + (F64(k / 32) + 0.5) / 32.0)
      half = max(radius * radius - x * x - y * y, 0.0).sqrt()
      sum += max(min(half - low.z, 1.0) - max(-half - low.z, 0.0), 0.0)
    }

    sum / 1024.0
  })

  Grid.new([count, count, count], fractions)
}

test "a droplet against a wall passes for a film on it" {
  (cell, normal, height) =
    each(([1, 1, 0], vec3(0.0, 0.0, 1.0), 0.25), ([2, 1, 1], vec3(-1.0, 0.0, 0.0), -2.75))
  fractions = List.filled_by(27, i => if [i % 3, i / 3 % 3, i / 9] == cell { 0.25 } else { 0.0 })
  facets = reconstruct(Grid.new([3, 3, 3], fractions))
  expect facets.map(facet => facet.cell) == [cell]
  check_flat(facets, Plane { normal, height })
}

test "a cell's own fraction can take away its direction, and so turn its facet over" {
  clear = reconstruct(Grid.new([1, 1, 3], [0.3, 0.39, 0.34]))[1]
  check_flat([clear], Plane { normal: vec3(0.0, 0.0, -1.0), height: -1.61 })

  flagged = reconstruct(Grid.new([1, 1, 3], [0.3, 0.41, 0.34]))[1]
  expect flagged.is_unclear and flagged.plane.normal == vec3(0.0, 0.0, 1.0)
  expect flagged.plane.height.is_near(1.41, 1e-15)
}

test "a noise of 0.01 reaches 0.01 on both sides of 0, but falls just short of 0.99 and 1.01" {
  facets = reconstruct(Grid.new([3, 1, 1], [-0.01, 0.01, 0.99], noise: 0.01))
  expect facets.map(facet => facet.cell) == [[2, 0, 0]]
  check_flat(facets, Plane { normal: vec3(-1.0, 0.0, 0.0), height: -2.01 })
  expect Grid.new([3, 1, 1], [-0.01, 0.01, 1.01], noise: 0.01) fails :bad_fraction(2)
}
