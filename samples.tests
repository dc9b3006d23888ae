// Inputs and helpers that several modules' tests use.
//
// Some tests keep a seed that once found a fault. Changing what's drawn here, or in what order,
// would give them other inputs, so each checks that it still has the one that it was kept for.

import math { tau }
import random { Rng }
import vectors { vec3 }
import ./cutting { Cut }
import ./geometry { Face, Plane, Point, Vector }
import ./grid { Grid }
import ./mesh { next }
import ./model
import ./polyhedron { Polyhedron }
import ./test/meshes

pub fn cube() -> Polyhedron { Polyhedron.box(Point.zero(), vec3(1.0, 1.0, 1.0)) }

pub fn box_tank() -> Polyhedron { Polyhedron.box(Point.zero(), vec3(2.0, 1.0, 1.0)) }

pub fn tetrahedron() -> Polyhedron {
  Polyhedron.new(
    [Point.zero(), vec3(1.0, 0.0, 0.0), vec3(0.0, 1.0, 0.0), vec3(0.0, 0.0, 1.0)],
    [[0, 2, 1], [0, 1, 3], [0, 3, 2], [1, 2, 3]],
  )
}

pub fn prism(sides: Size) -> Polyhedron {
  (vertices, faces) = meshes.prism(sides)
  Polyhedron.new(vertices, faces)
}

pub fn globe(bands: Size, sides: Size) -> Polyhedron {
  (vertices, faces) = meshes.globe(bands, sides)
  Polyhedron.new(vertices, faces)
}

// Returns a unit cube whose lid is split into V-shaped strips and what they leave. Every strip runs
// from vertex 4 to vertex 7, and their tips are these shares of the way from vertex 5 to vertex 6.
pub fn cube_with_strips(tips: [F64]) -> Polyhedron {
  var faces = meshes.lidless_cube(), last = 5
  for i in 0..tips.size {
    faces.push([4, last, 7, 8 + i])
    last = 8 + i
  }

  faces.push([4, last, 7, 6])
  Polyhedron.new(cube().vertices + tips.map(tip => vec3(1.0 - tip, tip, 1.0)), faces)
}

pub fn cube_with_seam(path: [(F64, F64)]) -> Polyhedron {
  (vertices, faces) = meshes.seamed_cube(path)
  Polyhedron.new(vertices, faces)
}

// A path that makes the lid two combs, whose teeth are of many lengths.
pub fn any_combs(teeth: Size, edit rng: Rng) -> List<(F64, F64)> {
  var path = List<(F64, F64)>()
  for i in 1..=teeth {
    y = F64(1 + rng.below(7)) / 8.0
    path.append([(F64(i) / F64(teeth + 2), y), (F64(i + 1) / F64(teeth + 2), y)])
  }

  // Two teeth of one length share a corner.
  path.dedup()
  path
}

// A path that winds in to the middle of the lid, and out again between its own turns.
pub fn spirals(turns: Size, steps: Size) -> List<(F64, F64)> {
  inward = List.filled_by(turns * steps, i => {
    (radius, angle) =
      (0.45 - 0.4 * F64(i) / F64(turns * steps), tau * (0.625 + F64(i) / F64(steps)))
    (0.5 + radius * angle.cos(), 0.5 + radius * angle.sin())
  })

  inward + inward.reversed().map(((x, y)) => (1.0 - x, 1.0 - y))
}

// Adds vertices partway along some edges, which both of an edge's faces get for a corner.
pub fn with_split_edges(solid: Polyhedron, count: Size, edit rng: Rng) -> Polyhedron {
  var vertices = copy solid.vertices, faces = copy solid.faces
  for _ in 0..count {
    chosen = faces[rng.below(faces.size)]
    start = rng.below(chosen.size)
    ends = [chosen[start], chosen[next(start, chosen.size)]]
    for edit face in faces {
      at = List
          .filled_by(face.size, i => i)
          .find_where(i => ends.has(face[i]) and ends.has(face[next(i, face.size)]))
        else continue
      face.insert(if at == face.size - 1 and rng.chance(0.5) { 0 } else { at + 1 }, vertices.size)
    }

    vertices.push(vertices[ends[0]].mix(vertices[ends[1]], F64(1 + rng.below(3)) / 4.0))
  }

  Polyhedron.new(vertices, faces, solid.precision)
}

pub fn any_direction(edit rng: Rng) -> Vector {
  vec3(rng.normal(), rng.normal(), rng.normal()).normalize() else any_direction(edit rng)
}

// Returns one of the solids above, as it stands.
pub fn any_shape(edit rng: Rng) -> Polyhedron {
  match rng.below(4) {
    0 => cube()
    1 => tetrahedron()
    2 => prism(3 + rng.below(12))
    else => globe(2 + rng.below(5), 3 + rng.below(6))
  }
}

// Returns a solid that may be a plate or a needle, tiny or huge, askew, and far from the origin.
pub fn any_solid(edit rng: Rng) -> Polyhedron {
  var solid = any_shape(edit rng)
  if rng.chance(0.5) {
    stretch = vec3(1.0, power_of_ten(edit rng, -3, 0), power_of_ten(edit rng, -3, 0))
    solid = moved(solid, vertex => vertex * stretch)
  }

  if rng.chance(0.7) { solid = turned(solid, edit rng) }
  if rng.chance(0.3) {
    offset = any_direction(edit rng) * power_of_ten(edit rng, 0, 4)
    solid = moved(solid, vertex => vertex + offset)
  }

  scale = if rng.chance(0.3) { power_of_ten(edit rng, -90, 90) } else { 1.0 }
  moved(solid, vertex => vertex * scale)
}

pub fn turned(solid: Polyhedron, edit rng: Rng) -> Polyhedron {
  Polyhedron.new(turned_points(solid.vertices, edit rng), solid.faces, solid.precision)
}

pub fn turned_points(points: [Point], edit rng: Rng) -> List<Point> {
  // Two reflections make a rotation.
  (first, second) = (any_direction(edit rng), any_direction(edit rng))
  points.map(point => reflected(reflected(point, first), second))
}

// Moves each point by the whole distance, in a direction of its own.
pub fn shaken(points: [Point], distance: F64, edit rng: Rng) -> List<Point> {
  points.map(point => point + any_direction(edit rng) * distance)
}

// Returns a cube whose lid has narrow strips. It's turned, shaken by its precision, and then moved
// by the offset.
pub fn any_strips(edit rng: Rng, offset: Vector = Vector.zero()) -> Polyhedron {
  tips = List.filled_by(1 + rng.below(6), _ => power_of_ten(edit rng, -6, 0))
  exact = turned(cube_with_strips(tips.sorted_by(tip => tip)), edit rng)
  precision = if rng.chance(0.3) { 0.0 } else { power_of_ten(edit rng, -15, -2) }
  vertices = shaken(exact.vertices, precision, edit rng).map(vertex => vertex + offset)
  Polyhedron.new(vertices, exact.faces, precision)
}

// Cuts a solid again and again, and goes on with either piece each time. Returns the solid, and
// then each piece that it went on with.
pub fn cut_repeatedly(
  take solid: Polyhedron,
  times: Size,
  edit rng: Rng,
  cut: fn(Polyhedron, edit Rng) -> Cut,
) -> List<Polyhedron> {
  var kept: List<Polyhedron> = [solid]
  for at in 0..times {
    pieces = pieces_of(cut(kept[at], edit rng))
    kept.push(pieces[rng.below(pieces.size)])
  }

  kept
}

pub fn pieces_of(cut: Cut) -> List<Polyhedron> { [cut.below, cut.above].filter_map(piece => piece) }

pub fn power_of_ten(edit rng: Rng, low: Int, high: Int) -> F64 {
  F64(10).pow(F64(low) + F64(high - low) * rng.float())
}

fn reflected(point: Point, normal: Vector) -> Point { point - normal * (2.0 * point.dot(normal)) }

fn moved(solid: Polyhedron, to: fn(Point) -> Point) -> Polyhedron {
  Polyhedron.new(solid.vertices.map(vertex => to(vertex)), solid.faces, solid.precision)
}

// Returns a direction that's often along an edge or square to a face, or very nearly so.
pub fn awkward_direction(solid: Polyhedron, edit rng: Rng) -> Vector {
  face = solid.faces[rng.below(solid.faces.size)]
  aim = match rng.below(4) {
    0 => geometry.area_vector(solid.vertices, face)
    1 => solid.vertices[face[1]] - solid.vertices[face[0]]
    2 => vec3(F64(rng.below(3) - 1), F64(rng.below(3) - 1), F64(rng.below(3) - 1))
    else => any_direction(edit rng)
  }

  direction = geometry.unit(aim) else any_direction(edit rng)
  wobble = if rng.chance(0.5) { power_of_ten(edit rng, -18, -3) } else { 0.0 }
  (direction + any_direction(edit rng) * wobble) * if rng.chance(0.5) { 1.0 } else { -1.0 }
}

// Returns a fraction that's often round, or very near 0 or 1.
pub fn awkward_fraction(edit rng: Rng) -> F64 {
  match rng.below(4) {
    0 => F64(rng.below(13)) / 12.0
    1 => power_of_ten(edit rng, -50, 0)
    2 => 1.0 - power_of_ten(edit rng, -17, 0)
    else => rng.float()
  }
}

// Returns a height that's often a vertex's, or very near it. It may miss the solid.
pub fn awkward_height(solid: Polyhedron, up: Vector, edit rng: Rng) -> F64 {
  from = solid.vertices[rng.below(solid.vertices.size)].dot(up)
  to = solid.vertices[rng.below(solid.vertices.size)].dot(up)
  from + (to - from) * awkward_fraction(edit rng) * if rng.chance(0.8) { 1.0 } else { -1.0 }
}

pub fn area_of(corners: [Point]) -> Vector {
  geometry.area_vector(corners, List.filled_by(corners.size, i => i))
}

pub fn plane_through(point: Point, up: Vector) -> Plane {
  Plane { normal: up, height: point.dot(up) }
}

// Makes a grid that's filled up to a plane.
pub fn filled_to(
  counts: [Int; 3],
  plane: Plane,
  spacing: Vector = vec3(1.0, 1.0, 1.0),
  origin: Point = Point.zero(),
) -> Grid {
  var fractions = List<F64>()
  for z in 0..counts[2] {
    for y in 0..counts[1] {
      for x in 0..counts[0] {
        fractions.push(model.fraction_below(cell_box([x, y, z], spacing, origin), plane))
      }
    }
  }

  Grid.new(counts, fractions, spacing, origin, noise: 1e-14)
}

pub fn cell_box(cell: [Int; 3], spacing: Vector, origin: Point) -> Polyhedron {
  low = origin + vec3(F64(cell[0]), F64(cell[1]), F64(cell[2])) * spacing
  Polyhedron.box(low, low + spacing)
}
