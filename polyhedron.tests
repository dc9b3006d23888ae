import math { tau }
import random { Rng }
import ./model
import ./samples
import ./test/meshes

test "a box has the volume of its sides, whichever corners name it" {
  (x, y, z) = (each(2.0, -2.0), each(3.0, -3.0), each(4.0, -4.0))
  box = Polyhedron.box(vec3(1.0, 1.0, 1.0), vec3(1.0 + x, 1.0 + y, 1.0 + z))
  expect box.volume == 24.0
  expect geometry.enclosed_volume(box.vertices, box.faces) == 24.0
}

test "volumes match the school formulas" {
  expect samples.tetrahedron().volume.is_near(1.0 / 6.0, 1e-16)
  expect samples.globe(2, 4).volume.is_near(4.0 / 3.0, 1e-15)
  expect samples.prism(7).volume.is_near(3.5 * (tau / 7.0).sin(), 1e-15)
}

test "a solid that's far from the origin keeps its volume" {
  expect Polyhedron.box(vec3(1e9, 1e9, 1e9), vec3(1e9 + 1.0, 1e9 + 2.0, 1e9 + 3.0)).volume == 6.0
}

test "a unit cube's tolerance is about 5e-13, and 48 times its precision more" {
  cube = samples.cube()
  precision = each(0.0, 1e-9, 0.001)
  expect Polyhedron.new(cube.vertices, cube.faces, precision)
    .tolerance()
    .is_near(5.2e-13 + 48.0 * precision, 1e-15)
}

test "a vertex has to be finite" {
  cube = samples.cube()
  var vertices = copy cube.vertices
  vertices[5].y = each(F64.nan(), F64.infinity(), -F64.infinity())
  expect Polyhedron.new(vertices, cube.faces) fails :not_finite(5)
}

test "a face needs three different vertices that exist" {
  cube = samples.cube()
  bad: List<Face> = [[], [0, 1], [0, 1, 8], [0, 1, -1], [0, 1, 5, 1]]
  var faces = copy cube.faces
  faces[2] = bad[each(0..5)]
  expect Polyhedron.new(cube.vertices, faces) fails :bad_face(2)
}

test "every vertex has to be used" {
  cube = samples.cube()
  expect Polyhedron.new(cube.vertices + [vec3(9.0, 9.0, 9.0)], cube.faces) fails :unused_vertex(8)
}

test "a face that's missing, repeated or turned over is refused" {
  cube = samples.cube()
  expect Polyhedron.new(cube.vertices, cube.faces[1..]) fails :unmatched_edge(0, 1)
  expect Polyhedron.new(cube.vertices, cube.faces + [cube.faces[0]]) fails :unmatched_edge(0, 2)

  var faces = copy cube.faces
  faces[0].reverse()
  expect Polyhedron.new(cube.vertices, faces) fails :unmatched_edge(0, 1)
}

test "a solid that's listed twice is refused" {
  cube = samples.cube()
  faces = cube.faces + cube.faces.map(face => face.map(corner => corner + 8))
  expect Polyhedron.new(cube.vertices + cube.vertices, faces) fails :not_one_surface
}

test "a prism whose wall goes round more than once is refused" {
  (square, turns) = ([(0.0, 0.0), (1.0, 0.0), (1.0, 1.0), (0.0, 1.0)], each(2, 3))
  sides = 4 * turns
  vertices = List.filled_by(2 * sides, i => vec3(square[i % 4].0, square[i % 4].1, F64(i / sides)))
  faces = samples.prism(sides).faces
  expect Polyhedron.new(vertices, faces, precision: each(0.0, 0.001)) fails :wound_twice
}

test "two copies of a solid are refused, though sharing two vertices meets Euler's formula" (
  seed: u32,
) {
  var rng = random.new(seed)
  solid = samples.turned(samples.globe(2 + rng.below(4), 3 + rng.below(6)), edit rng)

  // The poles are the last two vertices.
  (count, rest) = (solid.vertices.size, solid.vertices.size - 2)
  twin = solid.faces.map(face => face.map(at => if at < rest { at + count } else { at }))
  expect Polyhedron.new(
    solid.vertices + solid.vertices[..rest],
    solid.faces + twin,
  ) fails :wound_twice
}

test "a volume has to be one that an F64 can measure" {
  origin = Point.zero()
  expect Polyhedron.new([], []) fails :no_volume
  expect Polyhedron.box(origin, vec3(1.0, 1.0, each(0.0, 1e-15))) fails :no_volume
  expect Polyhedron.box(origin, vec3(1e-105, 1e-105, 1e-105)) fails :no_volume
  expect Polyhedron.box(origin, vec3(1e105, 1e105, 1e105)) fails :too_large
}

test "a dented solid is refused, however shallow the dent" {
  octahedron = samples.globe(2, 4)
  var vertices = copy octahedron.vertices
  vertices[5].z = each(-0.5, -1e-12)
  expect Polyhedron.new(vertices, octahedron.faces) fails :not_convex(_, _)

  vertices[5].z = 0.0
  expect Polyhedron.new(vertices, octahedron.faces).volume.is_near(2.0 / 3.0, 1e-15)
}

test "a precision doesn't hide a tank's waist, however narrow its faces are" {
  (vertices, faces) = meshes.round_tank(each(8, 128, 512), [1.0, each(0.7, 0.99), 1.0])
  expect Polyhedron.new(vertices, faces, precision: 0.001) fails :not_convex(_, _)
}

test "a precision doesn't hide a gentle waist, where each ring is in line with the next" {
  radii = List.filled_by(41, i => 1.0 - 0.005 * (tau * F64(i) / 80.0).sin())
  (vertices, faces) = meshes.round_tank(24, radii)
  expect Polyhedron.new(vertices, faces, precision: 0.001) fails :not_convex(_, _)
  expect Polyhedron.new(vertices, faces, precision: 0.0025) succeeds
}

test "a dent is refused if it's over four times the precision, and not if it's under twice" (
  seed: u32,
) {
  var rng = random.new(seed)
  (sides, depth) = (3 + rng.below(60), samples.power_of_ten(edit rng, -9, -2))
  (straight, faces) = meshes.round_tank(sides, [1.0, 1.0, 1.0])
  var vertices = copy samples.turned(Polyhedron.new(straight, faces), edit rng).vertices

  // The middle ring shrinks until its flat sides have sunk by the depth.
  var center = Point.zero()
  for vertex in vertices { center += vertex / F64(vertices.size) }
  shrink = depth / (tau / F64(2 * sides)).cos()
  for edit vertex in vertices[sides..2 * sides] { vertex += (center - vertex) * shrink }

  mesh = if rng.chance(0.5) { meshes.triangles(faces) } else { faces }
  expect Polyhedron.new(vertices, mesh, precision: depth / 4.01) fails :not_convex(_, _)
  expect Polyhedron.new(vertices, mesh, precision: shrink / 2.0) succeeds
}

test "a lid that's folded over itself is refused, though it lies flat" {
  // The lid is a fan of triangles around a point that's moved past the diagonal of its square.
  cube = samples.cube()
  lid: List<Face> = [[4, 5, 8], [5, 7, 8], [7, 4, 8], [4, 7, 6]]
  faces = meshes.lidless_cube() + lid
  precision = each(0.0, 0.001)
  expect Polyhedron.new(cube.vertices + [vec3(0.75, 0.25, 1.0)], faces, precision) succeeds
  expect Polyhedron.new(
    cube.vertices + [vec3(0.25, 0.75, 1.0)],
    faces,
    precision,
  ) fails :not_convex(7, _)
}

test "a face with no area is accepted along an edge" {
  // The lid has a corner in the middle of one side, and a sliver joins that to the wall.
  cube = samples.cube()
  faces = meshes.lidless_cube() + [[4, 5, 8], [4, 8, 5, 7, 6]]
  expect Polyhedron.new(cube.vertices + [vec3(0.5, 0.0, 1.0)], faces).volume == 1.0
}

test "a warped face is refused, unless the precision covers it" {
  cube = samples.cube()
  var vertices = copy cube.vertices
  vertices[7].z += each(1e-6, -1e-6)
  expect Polyhedron.new(vertices, cube.faces) fails :warped_face(1)
  expect Polyhedron.new(vertices, cube.faces, precision: 1e-8) fails :warped_face(1)
  expect Polyhedron.new(vertices, cube.faces, precision: 1e-6) succeeds
}

test "a precision has to be a length" {
  cube = samples.cube()
  precision = each(-1e-9, F64.nan(), F64.infinity())
  expect Polyhedron.new(cube.vertices, cube.faces, precision) fails :bad_precision
}

test "a convex solid is accepted, however it's stretched, turned and moved" (seed: u32) {
  var rng = random.new(seed)
  solid = samples.any_solid(edit rng)
  expect Polyhedron.new(solid.vertices, meshes.triangles(solid.faces)) succeeds
}

test "rounded coordinates are accepted at their precision" (seed: u32) {
  var rng = random.new(seed)
  solid = samples.turned(samples.any_shape(edit rng), edit rng)
  expect Polyhedron.new(meshes.rounded(solid.vertices, 3), solid.faces, precision: 0.001) succeeds
}

test "a fine mesh is accepted when every vertex is off by the whole precision" (seed: u32) {
  var rng = random.new(seed)
  (vertices, faces) = meshes.round_tank(3 + rng.below(60), List.filled(2 + rng.below(4), 1.0))
  shape = if rng.chance(0.5) { Polyhedron.new(vertices, faces) } else { samples.globe(8, 20) }
  solid = samples.turned(shape, edit rng)
  precision = samples.power_of_ten(edit rng, -15, -1)
  shaken = samples.shaken(solid.vertices, precision, edit rng)
  mesh = if rng.chance(0.5) { meshes.triangles(solid.faces) } else { solid.faces }
  expect Polyhedron.new(shaken, mesh, precision) succeeds
}

test "a narrow V-shaped face isn't called warped for one corner's rounding" {
  solid = samples.cube_with_strips([0.01])
  var vertices = copy solid.vertices
  vertices[8].z += 0.0005
  expect Polyhedron.new(vertices, solid.faces, precision: 0.001) succeeds
}

test "a lid whose edges cross is refused, and is accepted once they're uncrossed" {
  a = (0.9, 0.6)
  b = (0.4, 0.1)
  expect samples.cube_with_seam([a, b]) fails :crossed_face(0)

  made = samples.cube_with_seam([b, a]).triangulated()
  expect made.volume == 1.0 and made.faces.size == 16
  expect made.faces[..6].all(face => geometry.area_vector(made.vertices, face).z > 0.0)
}

test "a cube with fins is refused" {
  (cube, middle) = (samples.cube(), vec3(0.5, 0.5, 0.0))
  fins: List<Face> = [[0, 3, 8], [3, 0, 8], [1, 2, 9], [2, 1, 9]]
  expect Polyhedron.new(cube.vertices + [middle, middle], cube.faces + fins) fails :detached_face(6)
}

// Turns a surface, moves every vertex by the precision, and says whether it's then accepted.
fn is_accepted(vertices: [Point], faces: [Face], precision: F64, edit rng: Rng) -> Bool {
  placed = if rng.chance(0.7) { samples.turned_points(vertices, edit rng) } else { copy vertices }
  shaken = samples.shaken(placed, precision, edit rng)
  solid = Polyhedron.new(shaken, faces, precision) catch _ { return false }
  expect solid.triangulated().faces.all(face => face.size == 3)
  true
}

// Adds points to a path across the lid, until its edges are no longer than the step.
fn in_steps(path: [(F64, F64)], step: F64) -> List<(F64, F64)> {
  var made = List<(F64, F64)>(), last = (0.0, 0.0)
  for (x, y) in path + [(1.0, 1.0)] {
    count = ((x - last.0).hypot(y - last.1) / step).ceil().to_int(1, 1000) else panic("it's short")
    for i in 1..=count {
      t = F64(i) / F64(count)
      made.push((last.0 + (x - last.0) * t, last.1 + (y - last.1) * t))
    }

    last = (x, y)
  }

  made[..made.size - 1]
}

test "any lid is accepted if it doesn't cross itself, and refused if it does by enough" (
  seed: u32,
) {
  var rng = random.new(seed)

  // The seam may be sound, may have one point astray, or may go anywhere.
  var path = match rng.below(3) {
    0 => samples.any_combs(1 + rng.below(30), edit rng)
    1 => samples.spirals(1 + rng.below(4), 4 + 2 * rng.below(5))
    else => List.filled_by(2 + rng.below(4), _ => (rng.float(), rng.float()))
  }

  if rng.chance(0.7) {
    (at, reach) = (rng.below(path.size), samples.power_of_ten(edit rng, -2, 0))
    (x, y) = path[at]
    path[at] = (x + (rng.float() - x) * reach, y + (rng.float() - y) * reach)
  }

  (vertices, faces) = meshes.seamed_cube(path)
  depth = model.deepest_crossing([vertices[4]] + vertices[8..] + [vertices[7]])
  precision = if rng.chance(0.3) { 0.0 } else { samples.power_of_ten(edit rng, -15, -1) }
  if depth == 0.0 { expect is_accepted(vertices, faces, precision, edit rng) }
  if depth > 7.0 * precision + 1e-12 {
    expect not is_accepted(vertices, faces, precision, edit rng)
  }
}

test "a loop in a seam is refused, though it crosses at a corner or its edges are very short" (
  seed: u32,
) {
  var rng = random.new(seed)

  // The seam goes along the diagonal, and round a square whose corner is on it.
  (at, side) = (0.3 + 0.4 * rng.float(), 0.04 + 0.2 * rng.float())
  (entry, exit) = ([(at - side, at), (at, at)], [(at, at), (at, at + side)])
  around = [(at + side, at), (at + side, at - side), (at, at - side)]
  precision = if rng.chance(0.3) { 0.0 } else { side / 24.0 * rng.float() }
  step = if rng.chance(0.5) { 1.0 } else { side / F64(1 + rng.below(30)) }
  (vertices, faces) = meshes.seamed_cube(in_steps(entry[..] + around + exit, step))
  expect not is_accepted(vertices, faces, precision, edit rng)

  // Taken the other way round, the square only touches the rest.
  (sound, same) = meshes.seamed_cube(in_steps(entry[..] + around.reversed() + exit, step))
  expect is_accepted(sound, same, precision, edit rng)
}

test "a solid with a fin on any two vertices is refused, whatever its precision" (seed: u32) {
  var rng = random.new(seed)
  solid = samples.any_shape(edit rng)
  var vertices = copy solid.vertices, faces = copy solid.faces
  for _ in 0..=rng.below(3) {
    [from, to] = rng.sample(solid.faces[rng.below(solid.faces.size)], 2) else panic("there are two")
    faces.append([[from, to, vertices.size], [to, from, vertices.size]])
    vertices.push(vertices[from].mix(vertices[to], rng.float()))
  }

  rng.shuffle(edit faces)
  precision = if rng.chance(0.3) { 0.0 } else { samples.power_of_ten(edit rng, -15, 1) }
  expect not is_accepted(vertices, faces, precision, edit rng)
}

test "a tunnel is refused, though a stray speck makes up for it in Euler's formula" (seed: u32) {
  var rng = random.new(seed)
  (sides, bore) = (3 + rng.below(8), samples.power_of_ten(edit rng, -4, -1))

  // The last of the tank's rings is laid back on the first, so the other two line a tunnel.
  (long, walls) = meshes.round_tank(sides, [1.0, 1.0, bore, bore, 1.0])
  var vertices = long[..4 * sides].map(vertex => {
    vec3(if vertex.x == 1.5 or vertex.x == 3.0 { 1.0 } else { 0.0 }, vertex.y, vertex.z)
  })

  var faces = walls[..4 * sides].map(face => face.map(corner => corner % (4 * sides)))
  speck = samples.tetrahedron()
  faces.append(speck.faces.map(face => face.map(corner => vertices.size + corner)))
  vertices.append(speck.vertices.map(vertex => vertex * 1e-3 + vec3(0.9, 0.2, 0.0)))
  expect Polyhedron.new(vertices, faces, precision: samples.power_of_ten(edit rng, -3, 1)) fails
}

test "a crossing is refused if it's over four times the precision, and not if it's under" {
  path = [(0.9, 0.6), (0.4, 0.1)]
  (vertices, faces) = meshes.seamed_cube(path)
  depth = model.deepest_crossing([vertices[4], vertices[8], vertices[9], vertices[7]])
  expect Polyhedron.new(vertices, faces, depth / 4.01) fails :crossed_face(0)
  expect Polyhedron.new(vertices, faces, depth / 3.99) succeeds
}

test "a fin is reported after a warped face, and before a crossed one" {
  (cube, middle) = (samples.cube(), vec3(0.5, 0.5, 0.0))
  fin: List<Face> = [[0, 3, 8], [3, 0, 8]]
  var vertices = cube.vertices + [middle]
  expect Polyhedron.new(vertices, cube.faces + fin) fails :detached_face(6)
  expect "{BadSolid.detached_face(6)}"
    == "faces 0 and 6 aren't joined by way of edges, so one is in a fin or a loose part"

  vertices[7].z = 1.1
  expect Polyhedron.new(vertices, cube.faces + fin) fails :warped_face(1)

  seamed = cube.vertices + [middle, vec3(0.9, 0.6, 1.0), vec3(0.4, 0.1, 1.0)]
  faces = meshes.lidless_cube() + [[4, 5, 7, 10, 9], [7, 6, 4, 9, 10]] + fin
  expect Polyhedron.new(seamed, faces) fails :detached_face(7)
}
