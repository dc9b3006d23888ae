import random
import vectors { vec3 }
import ./cutting
import ./gauge { Gauge }
import ./geometry { Point, Vector }
import ./model
import ./polyhedron { Polyhedron }
import ./samples

fn area_of(solid: Polyhedron, face: [Int]) -> Vector {
  samples.area_of(face.map(corner => solid.vertices[corner]))
}

// Asks for a solid's triangles, and checks all that a caller is promised.
fn checked_triangles(solid: Polyhedron) -> Polyhedron {
  made = solid.triangulated()
  expect made.vertices == solid.vertices and made.precision == solid.precision
  expect made.faces.all(face => face.size == 3)
  expect model.is_closed(made.vertices.size, made.faces)
  expect (made.volume / solid.volume).is_near(1.0, solid.tolerance())
  expect (model.volume(made) / solid.volume).is_near(1.0, solid.tolerance())

  var first = 0
  for face in solid.faces {
    parts = made.faces[first..first + face.size - 2]
    expect if face.size == 3 { parts[0] == face } else { model.is_tiling(face, parts) }
    first += parts.size
  }

  expect first == made.faces.size
  made
}

test "a cube gives two triangles for each face, in order" {
  cube = samples.cube()
  made = checked_triangles(cube)
  expect made.vertices.size == 8 and made.faces.size == 12 and made.volume == 1.0
  for at, triangle in made.faces {
    expect area_of(made, triangle) == area_of(cube, cube.faces[at / 2]) / 2.0
  }
}

test "a solid of triangles comes back as it is" {
  solid = each(samples.tetrahedron(), samples.cube().triangulated())
  expect checked_triangles(solid).faces == solid.faces
}

test "half of a cube gives 16 triangles, of which four are its cut face" {
  halves = cutting.cut(samples.cube(), vec3(1.0, 1.0, 1.0), 0.5)
  made = checked_triangles(each(halves.below, halves.above) else panic("neither is empty"))
  expect made.vertices.size == 10 and made.faces.size == 16 and made.volume.is_near(0.5, 1e-15)

  heights = made.vertices.map(vertex => vertex.dot(halves.plane.normal) - halves.plane.height)
  in_plane = made.faces.filter(face => face.all(corner => heights[corner].abs() < 1e-15))
  expect in_plane.size == 4
  expect in_plane.map(face => area_of(made, face).length()).sum().to_fixed(5) == "1.29904"
}

test "a box of triangles is gauged like the box" {
  gauge = Gauge.new(checked_triangles(samples.box_tank()), vec3(3.0, 0.0, 4.0))
  expect gauge.fraction_at(0.8).is_near(1.0 / 3.0, 1e-15)
  expect gauge.plane_at(0.5).height.is_near(1.0, 1e-15)
}

test "a round tank of 5,000 sides gives 19,996 triangles" {
  (vertices, faces) = samples.round_tank(5_000, [1.0, 1.0])
  expect checked_triangles(Polyhedron.new(vertices, faces)).faces.size == 19_996
}

test "a solid's triangles make a solid that's cut like any other" (seed: u32) {
  var rng = random.new(seed)
  solid = samples.any_solid(edit rng)
  made = checked_triangles(solid)
  expect solid.triangulated().faces == made.faces
  expect Polyhedron.new(made.vertices, made.faces).faces == made.faces

  fraction = samples.awkward_fraction(edit rng)
  cut = cutting.cut(made, samples.awkward_direction(made, edit rng), fraction)
  expect model.fraction_below(solid, cut.plane).is_near(fraction, model.rounding_limit(solid))
  expect ((cut.below?.volume else 0.0) / solid.volume).is_near(fraction, solid.tolerance())
}

// Each fin is two triangles with no area, back to back, that lie along a diagonal of the floor.
fn cube_with_fins(diagonals: [(Int, Int)]) -> Polyhedron {
  cube = samples.cube()
  var vertices = copy cube.vertices, faces = copy cube.faces
  for (from, to) in diagonals {
    faces.append([[from, to, vertices.size], [to, from, vertices.size]])
    vertices.push(vec3(0.5, 0.5, 0.0))
  }

  Polyhedron.new(vertices, faces)
}

test "a diagonal that's already an edge isn't drawn again" {
  _ = checked_triangles(cube_with_fins([each((0, 3), (1, 2))]))
}

test "a face stays whole if no diagonal would leave the surface closed" {
  solid = cube_with_fins([(0, 3), (1, 2)])
  made = solid.triangulated()
  expect model.is_closed(made.vertices.size, made.faces) and made.volume == 1.0
  expect made.faces[0] == solid.faces[0] and made.faces[1..].all(face => face.size == 3)
}
