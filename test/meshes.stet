// The vertices and faces of some shapes, for the tests and for large.stet. A script can't import
// samples.tests, and this uses only the package's public names, so that a script can import it.

import math { pi, tau }
import vectors { vec3 }
import waterline { Face, Point, Polyhedron }

pub type Mesh = (List<Point>, List<Face>)

// An upright prism, with a radius and a height of 1.
pub fn prism(sides: Size) -> Mesh {
  var faces = List.filled_by(sides, i => band_face(0, sides, i))
  faces.push(List.filled_by(sides, i => sides - 1 - i))
  faces.push(List.filled_by(sides, i => sides + i))
  (ring(sides, 1.0, 0.0) + ring(sides, 1.0, 1.0), faces)
}

// A ball of radius 1, with bands of quadrilaterals between two fans of triangles.
pub fn globe(bands: Size, sides: Size) -> Mesh {
  var vertices = List<Point>(), faces = List<Face>()
  for band in 1..bands {
    angle = pi * F64(band) / F64(bands)
    vertices.append(ring(sides, angle.sin(), -angle.cos()))
  }

  (south, north, last_ring) = (vertices.size, vertices.size + 1, vertices.size - sides)
  for i in 0..sides {
    faces.push([south, (i + 1) % sides, i])
    faces.push([north, last_ring + i, last_ring + (i + 1) % sides])
    for band in 0..bands - 2 { faces.push(band_face(band * sides, sides, i)) }
  }

  (vertices + [vec3(0.0, 0.0, -1.0), vec3(0.0, 0.0, 1.0)], faces)
}

// A round tank that lies along x. Its rings are evenly spaced from 0 to 6, and have these radii.
// Its two ends are the last faces.
pub fn round_tank(sides: Size, radii: [F64]) -> Mesh {
  var vertices = List<Point>(), faces = List<Face>()
  for at, radius in radii {
    if at > 0 {
      faces.append(List.filled_by(sides, i => band_face((at - 1) * sides, sides, i)))
    }

    vertices.append(ring(sides, radius, 6.0 * F64(at) / F64(radii.size - 1)))
  }

  faces.push(List.filled_by(sides, i => sides - 1 - i))
  faces.push(List.filled_by(sides, i => vertices.size - sides + i))
  (vertices.map(vertex => vec3(vertex.z, vertex.x, vertex.y)), faces)
}

// A cone that stands on its tip, with a radius and a height of 1.
pub fn cone(sides: Size) -> Mesh {
  walls = List<Face>.filled_by(sides, i => [sides, (i + 1) % sides, i])
  (ring(sides, 1.0, 0.0) + [vec3(0.0, 0.0, -1.0)], walls + [List.filled_by(sides, i => i)])
}

fn cube() -> Polyhedron { Polyhedron.box(Point.zero(), vec3(1.0, 1.0, 1.0)) }

// The cube's five faces other than its lid, whose corners are 4, 5, 7 and 6.
pub fn lidless_cube() -> List<Face> {
  faces = cube().faces
  [faces[0]] + faces[2..]
}

// A unit cube whose lid is two faces, which meet along a path from vertex 4 to vertex 7. The path
// gives the x and y of the points between those. If it crosses itself, this isn't a solid.
pub fn seamed_cube(path: [(F64, F64)]) -> Mesh {
  between = List.filled_by(path.size, i => 8 + i)
  lid: List<Face> = [[4, 5, 7] + between.reversed(), [7, 6, 4] + between]
  (cube().vertices + path.map(((x, y)) => vec3(x, y, 1.0)), lid + lidless_cube())
}

// Splits each face into a fan.
pub fn triangles(faces: [Face]) -> List<Face> {
  faces.flat_map(face => List<Face>.filled_by(face.size - 2, i => [
    face[0],
    face[i + 1],
    face[i + 2],
  ]))
}

pub fn rounded(vertices: [Point], decimals: Size) -> List<Point> {
  vertices.map(vertex => vertex.map(x => x.round_to(decimals)))
}

fn ring(sides: Size, radius: F64, z: F64) -> List<Point> {
  List.filled_by(sides, i => {
    angle = tau * F64(i) / F64(sides)
    vec3(radius * angle.cos(), radius * angle.sin(), z)
  })
}

// Returns one of the faces between the ring that starts at `first` and the ring after it.
fn band_face(first: Int, sides: Size, i: Int) -> Face {
  next = (i + 1) % sides
  [first + i, first + next, first + sides + next, first + sides + i]
}
