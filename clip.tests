import random
import vectors { vec3 }
import ./model
import ./polyhedron { Polyhedron }
import ./samples
import ./test/meshes

fn clipped_by(solid: Polyhedron, depth: fn(Point) -> F64) -> Clipped {
  clip(solid.vertices, solid.faces, solid.vertices.map(vertex => depth(vertex)))
}

fn Clipped.is_closed(self) -> Bool { model.is_closed(@vertices.size, @faces + @caps) }

fn Clipped.volume(self) -> F64 { geometry.enclosed_volume(@vertices, @faces + @caps) }

test "a level plane leaves a shorter box" {
  piece = clipped_by(samples.cube(), point => 0.25 - point.z)
  expect (piece.vertices.size, piece.faces.size, piece.caps.size) == (8, 5, 1)
  expect piece.is_closed() and piece.volume() == 0.25
  expect geometry.area_vector(piece.vertices, piece.caps[0]) == vec3(0.0, 0.0, 1.0)
}

test "a plane through vertices doesn't double them" {
  wedge = clipped_by(samples.cube(), point => 1.0 - point.x - point.y)
  expect (wedge.vertices.size, wedge.faces.size, wedge.caps.size) == (6, 4, 1)
  expect wedge.is_closed() and wedge.volume() == 0.5

  rest = clipped_by(samples.cube(), point => point.x + point.y + point.z - 1.0)
  expect (rest.vertices.size, rest.faces.size, rest.caps.size) == (7, 6, 1)
  expect rest.is_closed() and rest.volume() == 5.0 / 6.0
}

test "a plane that touches a vertex, an edge or a face keeps all or nothing" {
  (normal, caps) =
    each((vec3(1.0, 1.0, 1.0), 0), (vec3(1.0, 1.0, 0.0), 0), (vec3(1.0, 0.0, 0.0), 1))
  whole = clipped_by(samples.cube(), point => point.dot(normal))
  expect (whole.vertices.size, whole.faces.size, whole.caps.size) == (8, 6 - caps, caps)
  expect whole.is_closed() and whole.volume() == 1.0
  expect clipped_by(samples.cube(), point => -point.dot(normal)) == Clipped {}
}

test "a small solid stays closed for every way to put its vertices under, on or over the plane" {
  solid = [samples.tetrahedron(), samples.globe(2, 4), samples.prism(3), samples.cube()][each(0..4)]
  for pattern in 0..Int(3).pow(solid.vertices.size) {
    depths = List.filled_by(solid.vertices.size, i => F64(pattern / Int(3).pow(i) % 3 - 1))
    expect clip(solid.vertices, solid.faces, depths).is_closed()
  }
}

test "a larger solid stays closed when its vertices' sides are random" (seed: u32) {
  var rng = random.new(seed)
  solid = samples.any_shape(edit rng)
  faces = if rng.chance(0.5) { meshes.triangles(solid.faces) } else { solid.faces }
  depths = List.filled_by(solid.vertices.size, _ => F64(rng.below(3) - 1))
  expect clip(solid.vertices, faces, depths).is_closed()
}
