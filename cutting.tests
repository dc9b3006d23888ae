import math
import random { Rng }
import vectors { vec3 }
import ./geometry { Extent }
import ./model
import ./samples { area_of }
import ./test/meshes

fn volume_of(piece: Polyhedron?) -> F64 { piece.map(solid => model.volume(solid)) else 0.0 }

// Cuts a solid, and checks all that a caller is promised.
fn checked_cut(solid: Polyhedron, direction: Vector, fraction: F64) -> Cut {
  made = cut(solid, direction, fraction)
  expect made.fraction == fraction
  checked(solid, made)
}

fn checked_cut_at(solid: Polyhedron, normal: Vector, height: F64) -> Cut {
  checked(solid, cut_at(solid, Plane { normal, height }))
}

// The package lets a plane lean on a cut side by as much as the side is uneven for the piece's
// size. So as not to copy that rule, this takes any lean whose sine is under a round bound, of
// about six degrees. That's ample for a tiny piece, and still tells the side from most of the
// others.
const max_lean_sine = 0.1

// Such a side was rounded at the scale of the solid that was cut, which the precision records.
fn is_on_a_cut_side(solid: Polyhedron, made: Cut) -> Bool {
  (made.fraction == 0.0 or made.fraction == 1.0)
    and not made.face.is_empty()
    and solid.cut_faces()
      .any(face => face.plane.normal.cross(made.plane.normal).length() < max_lean_sine)
}

fn fraction_limit(solid: Polyhedron, made: Cut) -> F64 {
  if is_on_a_cut_side(solid, made) { solid.tolerance() } else { model.rounding_limit(solid) }
}

fn checked(solid: Polyhedron, take made: Cut) -> Cut {
  fraction = made.fraction
  expect model.fraction_below(solid, made.plane).is_near(fraction, fraction_limit(solid, made))

  limit = min(model.rounding_limit(solid) + model.warp_limit(solid), solid.tolerance())
  for (piece, share) in [(made.below, fraction), (made.above, 1.0 - fraction)] {
    expect (volume_of(piece) / model.volume(solid)).is_near(share, limit)
    expect ((piece?.volume else 0.0) / solid.volume).is_near(share, limit)
  }

  inherited = if is_on_a_cut_side(solid, made) { 2.0 * solid.precision } else { 0.0 }
  slack = 1e-14 * Extent.of(solid.vertices).reach + inherited
  expect made.face.all(corner => corner.dot(made.plane.normal).is_near(made.plane.height, slack))
  for (maybe_piece, side) in [(made.below, -1.0), (made.above, 1.0)] {
    piece = maybe_piece else continue
    expect model.is_closed(piece.vertices.size, piece.faces)
    if made.below is none or made.above is none {
      expect piece.vertices == solid.vertices and piece.faces == solid.faces
    } else {
      heights = piece.vertices.map(vertex => vertex.dot(made.plane.normal) - made.plane.height)
      expect heights.all(height => side * height >= -slack)
    }
  }

  made
}

test "half of a cube on its corner has a regular hexagon for a cut face" {
  made = checked_cut(samples.cube(), vec3(1.0, 1.0, 1.0), 0.5)
  expect made.face.size == 6
  expect (area_of(made.face) - vec3(0.75, 0.75, 0.75)).length() < 1e-15
  expect made.below?.faces.size == 7 and made.above?.faces.size == 7
}

test "a plane through vertices leaves no slivers, however the solid is turned" (seed: u32) {
  var rng = random.new(seed)
  cube = samples.turned(samples.cube(), edit rng)
  wedges = checked_cut(cube, cube.vertices[3] - cube.vertices[0], 0.5)
  expect wedges.below?.vertices.size == 6 and wedges.above?.vertices.size == 6

  corner = checked_cut(cube, cube.vertices[7] - cube.vertices[0], 1.0 / 6.0)
  expect corner.below?.vertices.size == 4 and corner.above?.vertices.size == 7
}

test "fractions of 0 and 1 leave the solid whole, with a cut face only where it lies flat" {
  (direction, area) =
    each((vec3(0.0, 0.0, 1.0), 1.0), (vec3(0.0, 1.0, 1.0), 0.0), (vec3(1.0, 1.0, 1.0), 0.0))
  empty = checked_cut(samples.cube(), direction, 0.0)
  full = checked_cut(samples.cube(), direction, 1.0)
  expect empty.below is none and full.above is none
  for face in [empty.face, full.face] {
    expect area_of(face) == vec3(0.0, 0.0, area) and face.is_empty() == (area == 0.0)
  }
}

test "a convex solid may have a face that isn't convex" {
  // The cube's lid is a triangle, and a pentagon with that notch in it.
  cube = samples.cube()
  faces = meshes.lidless_cube() + [[4, 5, 8], [4, 8, 5, 7, 6]]
  solid = Polyhedron.new(cube.vertices + [vec3(0.5, 0.5, 1.0)], faces)
  side = each(1.0, -1.0)
  made = checked_cut(solid, vec3(0.0, side, 0.0), each(0.25, 0.5, 0.75))
  expect area_of(made.face) == vec3(0.0, side, 0.0)
}

test "a bad direction or fraction is refused" {
  expect cut(samples.cube(), Vector.zero(), 0.5) fails :bad_direction
  expect cut(samples.cube(), vec3(0.0, 0.0, 1.0), 1.2) fails :bad_fraction
}

test "both pieces have the cut face, which faces up" (seed: u32) {
  var rng = random.new(seed)
  solid = samples.any_solid(edit rng)
  made = checked_cut(solid, samples.any_direction(edit rng), 0.001 + 0.998 * rng.float())
  expect area_of(made.face).dot(made.plane.normal) > 0.0
  for (maybe_piece, corners) in [(made.below, made.face), (made.above, made.face.reversed())] {
    piece = maybe_piece else panic("neither piece is empty")
    cap = piece.faces[piece.faces.size - 1].map(corner => piece.vertices[corner])
    expect List.filled_by(cap.size, start => cap[start..] + cap[..start]).has(corners)
  }
}

test "pieces are closed, convex and the right size, and can be cut again" (seed: u32) {
  var rng = random.new(seed)
  _ = samples.cut_repeatedly(samples.any_solid(edit rng), 6, edit rng, (solid, draws) => {
    direction = samples.awkward_direction(solid, edit draws)
    made = checked_cut(solid, direction, samples.awkward_fraction(edit draws))
    check_convex_pieces(made)
    made
  })
}

fn check_convex_pieces(made: Cut) {
  for piece in samples.pieces_of(made) {
    expect Polyhedron.new(piece.vertices, piece.faces, piece.precision) succeeds
  }
}

test "a solid with rounded coordinates is cut within its wider tolerance" (seed: u32) {
  var rng = random.new(seed)
  exact = samples.turned(samples.any_shape(edit rng), edit rng)
  solid = Polyhedron.new(meshes.rounded(exact.vertices, 6), exact.faces, precision: 1e-6)
  expect solid.tolerance() < 2e-4
  (direction, fraction) =
    (samples.awkward_direction(solid, edit rng), samples.awkward_fraction(edit rng))
  made = checked_cut(solid, direction, fraction)

  // The tolerance also covers the solid that the coordinates stand for.
  expect model.fraction_below(exact, made.plane).is_near(fraction, solid.tolerance())
}

test "a precision costs a round tank no accuracy, if its faces are flat" (seed: u32) {
  var rng = random.new(seed)
  (vertices, faces) = meshes.round_tank(each(16, 128), [1.0, 1.0])
  tank = Polyhedron.new(meshes.rounded(vertices, 3), faces, precision: 0.001)
  fraction = 0.001 + 0.998 * rng.float()
  made = checked_cut(tank, samples.awkward_direction(tank, edit rng), fraction)
  expect (volume_of(made.below) / model.volume(tank)).is_near(fraction, 1e-14)
  expect (volume_of(made.above) / model.volume(tank)).is_near(1.0 - fraction, 1e-14)
}

test "a coarsely rounded solid loses no more than its faces are warped" (seed: u32) {
  var rng = random.new(seed)
  exact = samples.turned(samples.any_shape(edit rng), edit rng)
  faces = if rng.chance(0.5) { meshes.triangles(exact.faces) } else { exact.faces }
  solid = Polyhedron.new(meshes.rounded(exact.vertices, 2), faces, precision: 0.01)
  _ = checked_cut(
    solid,
    samples.awkward_direction(solid, edit rng),
    samples.awkward_fraction(edit rng),
  )
}

test "the tolerance allows for a piece whose volume underflows" {
  speck = Polyhedron.box(Point.zero(), vec3(1e-97, 1e-97, 1e-97))
  _ = checked_cut(speck, vec3(0.0, 0.0, 1.0), 11.0 / 12.0)
}

test "the cut face spans both pools, where a dent that's within the precision parts them" {
  (vertices, faces) = meshes.round_tank(16, [1.0, 0.999, 1.0])
  tank = Polyhedron.new(vertices, faces, precision: 0.001)
  (up, fraction) = (each(vec3(0.0, 0.0, 1.0), vec3(0.0, -1.0, 0.0)), each(1e-7, 1.0 - 1e-7))
  made = checked_cut(tank, up, fraction)
  expect made.face.map(corner => corner.x).min() == 0.0
  expect made.face.map(corner => corner.x).max() == 6.0

  // The ridge at each end slopes away at half of a side's angle.
  width = 2.0 * (1.0 - made.plane.height.abs()) / (math.pi / 16.0).tan()
  expect (area_of(made.face) - up * (6.0 * width)).length() < 1e-13
}

test "the cut face spans both pools of a leaning tank, however its sides are split up" {
  (upright, faces) = meshes.round_tank(16, [1.0, 1.0, 0.999, 1.0, 1.0])
  vertices = upright.map(vertex => vec3(vertex.y, vertex.x, vertex.z + 0.2 * vertex.x))
  roll = F64(each(0..16)) * math.pi / 8.0
  up = vec3(roll.cos(), -0.2 * roll.sin(), roll.sin())
  whole = checked_cut(Polyhedron.new(vertices, faces, precision: 0.001), up, 1e-7)
  split = checked_cut(Polyhedron.new(vertices, meshes.triangles(faces), precision: 0.001), up, 1e-7)
  expect area_of(split.face).length().is_near(area_of(whole.face).length(), 1e-12)
}

test "a plane that only touches a ridge has no cut face, though the ridge has a vertex partway" {
  (vertices, faces) = meshes.round_tank(16, [1.0, 1.0, 1.0])
  expect checked_cut(Polyhedron.new(vertices, faces), vec3(0.0, 0.0, 1.0), each(0.0, 1.0)).face
    == []
}

test "an empty tank's cut face spans its flat floor, though the middle of that is dented" {
  (vertices, faces) = meshes.round_tank(6, [1.0, 0.999, 1.0])
  made = checked_cut(Polyhedron.new(vertices, faces, precision: 0.001), vec3(0.0, 0.0, 1.0), 0.0)
  expect area_of(made.face).z.is_near(6.0, 1e-14)
}

test "the cut face spans a pool and a far vertex that the plane just touches" {
  (vertices, faces) = meshes.round_tank(4, [1.0, 0.998, 0.999])
  tank = Polyhedron.new(vertices, faces, precision: 0.001)
  up = vec3(0.0, 0.0, 1.0)
  made = checked_cut(tank, up, model.fraction_below(tank, Plane { normal: up, height: -0.999 }))
  expect made.face.map(corner => corner.x).max() == 6.0
}

// Returns a round tank that's 1 long, and the radii of its rings. Some of them may be a little
// sunk.
fn any_dented_tank(sides: Size, edit rng: Rng) -> (Polyhedron, List<F64>) {
  radii = List.filled_by(2 + rng.below(5), _ => [1.0, 1.0, 0.999, 0.998][rng.below(4)])
  (long, faces) = meshes.round_tank(sides, radii)
  vertices = long.map(vertex => vertex / vec3(6.0, 1.0, 1.0))
  mesh = if rng.chance(0.5) { meshes.triangles(faces) } else { faces }
  (Polyhedron.new(vertices, mesh, precision: 0.002), radii)
}

test "an empty or full tank's cut face spans what the plane touches, unless that's a line" (
  seed: u32,
) {
  var rng = random.new(seed)
  half = 2 + rng.below(5)
  (upright, radii) = any_dented_tank(2 * half, edit rng)
  tank = if rng.chance(0.5) { samples.turned(upright, edit rng) } else { upright }
  fraction = F64(rng.below(2))

  // The plane touches the widest rings.
  to_ridge = tank.vertices[0] - tank.vertices[half]
  expect checked_cut(tank, to_ridge, fraction).face == []

  widest = radii.max() else panic("there are rings")
  rings = List.filled_by(radii.size, i => i).filter(i => radii[i] == widest)
  length = F64(rings[rings.size - 1] - rings[0]) / F64(radii.size - 1)
  width = 2.0 * widest * (math.pi / F64(2 * half)).sin()
  made = checked_cut(tank, to_ridge + (tank.vertices[1] - tank.vertices[half + 1]), fraction)
  expect made.face.is_empty() == (length == 0.0)
  expect (area_of(made.face) - made.plane.normal * (length * width)).length() < 1e-13
}

test "the cut face reaches over every vertex that's wet, however barely" (seed: u32) {
  var rng = random.new(seed)
  (tank, radii) = any_dented_tank(4 + 4 * rng.below(3), edit rng)
  level = Plane { normal: vec3(0.0, 0.0, 1.0), height: -radii[rng.below(radii.size)] }
  made = checked_cut(tank, level.normal, model.fraction_below(tank, level))
  if made.below is none { return }
  for vertex in tank.vertices.filter(vertex => vertex.z <= made.plane.height) {
    expect made.face.any(corner => corner.x <= vertex.x)
    expect made.face.any(corner => corner.x >= vertex.x)
  }
}

test "a solid whose faces aren't convex is accepted at its precision, and cut within tolerance" (
  seed: u32,
) {
  var rng = random.new(seed)
  offset = samples.any_direction(edit rng) * samples.power_of_ten(edit rng, 0, 6)
  solid = samples.any_strips(edit rng, offset)
  check_shares(
    solid,
    samples.awkward_direction(solid, edit rng),
    samples.awkward_fraction(edit rng),
  )
}

test "the tolerance allows for a thousand narrow faces whose warps all add up" {
  flat = samples.cube_with_strips(List.filled_by(1000, i => F64(i + 1) / 4000.0))
  (warp, precision) = each((1e-6, 1e-6), (2e-14, 0.0))
  var vertices = copy flat.vertices, faces = copy flat.faces

  // The tips go up and down in turn, and every other strip is split along its other diagonal.
  for i in 0..1000 {
    vertices[8 + i].z += if i % 2 == 0 { warp } else { -warp }
    if i % 2 == 0 { faces[5 + i] = faces[5 + i][1..] + [4] }
  }

  check_shares(Polyhedron.new(vertices, faces, precision), vec3(1.0, 0.3, 0.0), each(0.2, 0.8))
}

fn check_shares(solid: Polyhedron, direction: Vector, fraction: F64) {
  made = cut(solid, direction, fraction)
  expect ((made.below?.volume else 0.0) / solid.volume).is_near(fraction, solid.tolerance())
  expect ((made.above?.volume else 0.0) / solid.volume).is_near(1.0 - fraction, solid.tolerance())
}

test "a huge solid is either refused or halved, and never loses a piece" {
  // It's a plate that lies askew, so its volume is far less than the products that measure a piece.
  (a, b, c) = (vec3(2.0, 3.0, 6.0), vec3(6.0, 2.0, -3.0), vec3(-0.003, 0.006, -0.002))
  (cube, scale) = (samples.cube(), each(1e101, 3e102))
  vertices = cube.vertices.map(at => (a * at.x + b * at.y + c * at.z) * scale)
  solid = Polyhedron.new(vertices, cube.faces) catch :too_large { return }
  check_shares(solid, vec3(1.0, 0.0, 0.0), 0.5)
}

test "at either end of the sizes that an F64 holds, a solid that's accepted is cut rightly" (
  seed: u32,
) {
  var rng = random.new(seed)
  shape = samples.any_solid(edit rng)
  size = if rng.chance(0.5) {
    samples.power_of_ten(edit rng, 102, 104)
  } else {
    samples.power_of_ten(edit rng, -100, -90)
  }

  scale = size / Extent.of(shape.vertices).size
  solid = Polyhedron.new(shape.vertices.map(vertex => vertex * scale), shape.faces) catch e {
    expect if size > 1.0 { e is :too_large and size > 5e102 } else { e is :no_volume }
    return
  }

  expect solid.tolerance().is_finite()
  check_shares(
    solid,
    samples.awkward_direction(solid, edit rng),
    samples.awkward_fraction(edit rng),
  )
}

test "a piece that's two pools is closed, and can be cut again" {
  (vertices, faces) = meshes.round_tank(16, [1.0, 0.999, 1.0])
  made = checked_cut(Polyhedron.new(vertices, faces, precision: 0.001), vec3(0.0, 0.0, 1.0), 1e-7)
  pools = made.below else panic("it isn't empty")
  expect Polyhedron.new(pools.vertices, pools.faces, pools.precision) fails :not_one_surface
  _ = checked_cut(pools, vec3(1.0, 0.0, 0.0), each(0.25, 0.5))
}

test "a plane through three of a cube's corners cuts off a sixth, whatever its normal's length" {
  scale = each(2.0, 5e-324, 1e-200, 1.7e308)
  made = checked_cut_at(samples.cube(), vec3(scale, scale, scale), scale)
  expect made.fraction.is_near(1.0 / 6.0, 1e-15)
  expect volume_of(made.below).is_near(1.0 / 6.0, 1e-15)
  expect volume_of(made.above).is_near(5.0 / 6.0, 1e-15)
  expect made.face.size == 3
  expect made.face.has(each(vec3(1.0, 0.0, 0.0), vec3(0.0, 1.0, 0.0), vec3(0.0, 0.0, 1.0)))
  expect made.plane.normal.length().is_near(1.0, 1e-15)
  expect made.plane.height.to_fixed(5) == "0.57735"
}

test "a plane that misses leaves the whole solid on one side, and keeps its height" {
  (cube, up) = (samples.cube(), vec3(0.0, 0.0, 1.0))
  over = checked_cut_at(cube, up, 3.0)
  expect over.fraction == 1.0 and over.below?.vertices == cube.vertices and over.above is none
  expect over.face == [] and over.plane == Plane { normal: up, height: 3.0 }

  under = checked_cut_at(cube, up, -3.0)
  expect under.fraction == 0.0 and under.below is none and under.above?.vertices == cube.vertices
  expect under.face == [] and under.plane == Plane { normal: up, height: -3.0 }
}

test "a plane still misses if its height overflows when it's scaled" {
  (height, fraction) = each((1e300, 1.0), (-1e300, 0.0))
  made = checked_cut_at(samples.cube(), vec3(0.0, 0.0, 1e-300), height)
  expect made.fraction == fraction and made.face == []
  expect made.plane.height == F64.infinity().copysign(height)
}

test "a plane on a cube's lid has the lid for its cut face" {
  made = checked_cut_at(samples.cube(), vec3(0.0, 0.0, 1.0), 1.0)
  expect made.fraction == 1.0 and made.above is none
  expect made.face.size == 4 and area_of(made.face) == vec3(0.0, 0.0, 1.0)
}

test "a plane that only touches acts as a fraction of 0 or 1 does" (seed: u32) {
  var rng = random.new(seed)
  solid = samples.any_solid(edit rng)
  direction = samples.awkward_direction(solid, edit rng)
  wanted = cut(solid, direction, F64(rng.below(2)))

  // It still only touches if it's a rounding error inside or outside.
  height = wanted.plane.height.nextafter(each(F64.infinity(), -F64.infinity()))
  made = checked_cut_at(solid, direction, height * direction.length())
  expect made.fraction == wanted.fraction
  expect (made.below is none, made.above is none) == (wanted.below is none, wanted.above is none)
}

test "a plane on a side, an edge or a corner has the cut face that a fraction gives" (seed: u32) {
  var rng = random.new(seed)
  cube = samples.turned(samples.cube(), edit rng)
  touching = cut(cube, cube.vertices[each(1, 3, 7)] - cube.vertices[0], F64(rng.below(2)))
  expect checked_cut_at(cube, touching.plane.normal, touching.plane.height).face == touching.face
}

test "a plane that makes no sense is refused" {
  normal = vec3(0.0, each(0.0, F64.nan(), F64.infinity()), 0.0)
  expect cut_at(samples.cube(), Plane { normal, height: 1.0 }) fails :bad_normal

  height = each(F64.nan(), F64.infinity(), -F64.infinity())
  expect cut_at(samples.cube(), Plane { normal: vec3(0.0, 0.0, 1.0), height }) fails :bad_height
}

test "pieces at any plane are closed and convex, and have the fraction that's given" (seed: u32) {
  _ = check_planes(seed)
}

test "a tiny piece's cut side has a corner that's farther off than its own rounding" {
  piece = check_planes(2679540830)[3]
  rounding = Extent.of(piece.vertices).length_rounding()
  expect piece.cut_faces().any(face => face.corners.any(corner => {
    not piece.vertices[corner].dot(face.plane.normal).is_near(face.plane.height, rounding)
  }))
}

// Returns the solid, and the pieces that it went on with.
fn check_planes(seed: u32) -> List<Polyhedron> {
  var rng = random.new(seed)
  samples.cut_repeatedly(samples.any_solid(edit rng), 4, edit rng, (solid, draws) => {
    normal =
      samples.awkward_direction(solid, edit draws) * samples.power_of_ten(edit draws, -99, 99)
    height = samples.awkward_height(solid, normal, edit draws)
    made = checked_cut_at(solid, normal, height)
    share = model.fraction_below(solid, Plane { normal, height })
    expect made.fraction.is_near(share, fraction_limit(solid, made))
    check_convex_pieces(made)
    made
  })
}

test "a slice of a long tank gives its whole side, at 0 or 1 and at the plane that made it" {
  end = vec3(each(10.0, 50.0), 0.5, 0.5)
  (normal, area) = each((vec3(1.0, 0.05, 0.15), "1.01242"), (vec3(1.0, 0.0, 0.1), "1.00499"))
  planes = [Plane { normal, height: -0.5 }, Plane { normal, height: 0.5 }]
  rest = cut_at(Polyhedron.box(-end, end), planes[0]).above else panic("it isn't empty")
  slice = cut_at(rest, planes[1]).below else panic("it isn't empty")
  expect slice.volume.is_near(1.0, 1e-13)

  side = each(0, 1)
  for made in [cut(slice, normal, F64(side)), cut_at(slice, planes[side])] {
    expect made.face.size == 4 and area_of(made.face).dot(made.plane.normal).to_fixed(5) == area
    expect made.fraction == F64(side) and [made.below, made.above][side] is none
  }
}

// `plane` is one that made a side of the piece, and its normal points out of that side.
fn check_side(piece: Polyhedron, plane: Plane, side: [Point]) {
  area = area_of(side).dot(plane.normal / plane.normal.length())
  perimeter = geometry.perimeter(side, List.filled_by(side.size, at => at))
  slack = 1e-14 * Extent.of(piece.vertices).reach * perimeter
  turned = Plane { normal: -plane.normal, height: -plane.height }
  for (given, fraction) in [(plane, 1.0), (turned, 0.0)] {
    for made in [cut(piece, given.normal, fraction), cut_at(piece, given)] {
      expect made.fraction == fraction
      expect (made.below is none, made.above is none) == (fraction == 0.0, fraction == 1.0)
      expect made.face.size >= 3 and made.face.all(corner => piece.vertices.has(corner))
      expect area_of(made.face).dot(made.plane.normal).is_near(area, slack)
    }
  }
}

test "every side that a cut made comes back whole, however small the piece has become" (seed: u32) {
  var rng = random.new(seed)

  // The pieces close in on the origin, where their own rounding is far less than the solid's.
  shape = samples.turned(samples.any_shape(edit rng), edit rng)
  var center = Point.zero(), reach = samples.power_of_ten(edit rng, 0, 9)
  for vertex in shape.vertices { center += vertex / F64(shape.vertices.size) }
  var piece = Polyhedron.new(shape.vertices.map(vertex => (vertex - center) * reach), shape.faces)
  var planes = List<Plane>()
  for _ in 0..3 {
    reach *= samples.power_of_ten(edit rng, -4, 0)
    box = samples.turned(samples.cube(), edit rng)
    for face in box.faces {
      normal = geometry.area_vector(box.vertices, face) * (0.5 + rng.float())
      plane = Plane { normal, height: reach * (0.5 + rng.float()) }
      made = cut_at(piece, plane)
      piece = made.below else panic("it has the origin")
      if rng.chance(0.2) { piece = piece.triangulated() }
      planes.push(plane)
    }

    // The nearest other vertices are many times farther from a plane than this.
    for plane in planes {
      on_plane =
        piece.vertices.filter(at => at.dot(plane.normal).is_near(plane.height, 1e-10 * reach))
      side = geometry.convex_hull(on_plane, plane.normal)
      if area_of(side).length() > 0.01 * reach * reach { check_side(piece, plane, side) }
    }
  }
}

test "both pieces of any cut give its face back, however little was cut off" (seed: u32) {
  var rng = random.new(seed)
  var solid = if rng.chance(0.8) {
    samples.any_solid(edit rng)
  } else {
    any_dented_tank(8, edit rng).0
  }

  for _ in 0..4 {
    made =
      cut(solid, samples.awkward_direction(solid, edit rng), samples.awkward_fraction(edit rng))
    below = made.below else continue
    above = made.above else continue

    // As for any flat side, the hull spans a dent that the precision let through.
    side = geometry.convex_hull(made.face, made.plane.normal)
    check_side(below, made.plane, side)
    turned = Plane { normal: -made.plane.normal, height: -made.plane.height }
    check_side(above, turned, side.reversed())
    solid = if rng.chance(0.5) { below } else { above }
  }
}

test "a slice can be laid on its side by the normal of that side's own corners" (seed: u32) {
  var rng = random.new(seed)
  end = vec3(samples.power_of_ten(edit rng, 1, 5), 0.5, 0.5)
  normal = vec3(1.0, 0.2 * rng.float(), 0.2 * rng.float())
  first = cut_at(Polyhedron.box(-end, end), Plane { normal, height: -0.5 })
  rest = first.above else panic("it isn't empty")
  slice = cut_at(rest, Plane { normal, height: 0.5 }).below else panic("it isn't empty")
  face = cut(slice, area_of(first.face), 0.0).face
  expect face.size == 4 and face.all(corner => first.face.has(corner))
}

fn quarter_of_a_cube() -> Polyhedron {
  cut(samples.cube(), vec3(0.0, 0.0, 1.0), 0.25).below else panic("it isn't empty")
}

test "a plane that's parallel to a piece's cut side misses it or cuts it, as it would any solid" {
  (piece, up) = (quarter_of_a_cube(), vec3(0.0, 0.0, 1.0))
  over = checked_cut_at(piece, up, 0.5)
  expect over.fraction == 1.0 and over.face == [] and over.above is none

  turned = checked_cut_at(piece, -up, -0.5)
  expect turned.fraction == 0.0 and turned.face == [] and turned.below is none

  through = checked_cut_at(piece, up, 0.125)
  expect through.fraction.is_near(0.5, 1e-15) and through.face.size == 4
}

test "a piece equals one that's cut the same way, but not a solid that's made anew from it" {
  piece = quarter_of_a_cube()
  expect piece == quarter_of_a_cube()

  anew = Polyhedron.new(piece.vertices, piece.faces, piece.precision)
  expect anew.volume.is_near(0.25, 1e-15) and anew != piece
}
