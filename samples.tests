// Solids that several modules' tests use.

import math { pi, tau }
import vectors { vec3 }
import ./geometry { Face, Point }
import ./polyhedron { Polyhedron }

pub fn cube() -> Polyhedron { Polyhedron.box(Point.zero(), vec3(1.0, 1.0, 1.0)) }

pub fn tetrahedron() -> Polyhedron {
  Polyhedron.new(
    [Point.zero(), vec3(1.0, 0.0, 0.0), vec3(0.0, 1.0, 0.0), vec3(0.0, 0.0, 1.0)],
    [[0, 2, 1], [0, 1, 3], [0, 3, 2], [1, 2, 3]],
  )
}

// An upright prism, with a radius and a height of 1.
pub fn prism(sides: Size) -> Polyhedron {
  var faces = List.filled_by(sides, i => band_face(0, sides, i))
  faces.push(List.filled_by(sides, i => sides - 1 - i))
  faces.push(List.filled_by(sides, i => sides + i))
  Polyhedron.new(ring(sides, 1.0, 0.0) + ring(sides, 1.0, 1.0), faces)
}

// A ball of radius 1, with bands of quadrilaterals between two fans of triangles.
pub fn globe(bands: Size, sides: Size) -> Polyhedron {
  var vertices = List<Point>(), faces = List<Face>()
  for band in 1..bands {
    angle = pi * F64(band) / F64(bands)
    vertices.append(ring(sides, angle.sin(), -angle.cos()))
  }

  (south, north, last_ring) = (vertices.size, vertices.size + 1, vertices.size - sides)
  for i in 0..sides {
    faces.push([south, (i + 1) % sides, i])
    faces.push([north, last_ring + i, last_ring + (i + 1) % sides])
    for band in 0..bands - 2 { faces.push(band_face(band * sides, sides, i)) }
  }

  Polyhedron.new(vertices + [vec3(0.0, 0.0, -1.0), vec3(0.0, 0.0, 1.0)], faces)
}

fn ring(sides: Size, radius: F64, z: F64) -> List<Point> {
  List.filled_by(sides, i => {
    angle = tau * F64(i) / F64(sides)
    vec3(radius * angle.cos(), radius * angle.sin(), z)
  })
}

// Returns one of the faces between the ring that starts at `first` and the ring after it.
fn band_face(first: Int, sides: Size, i: Int) -> Face {
  next = (i + 1) % sides
  [first + i, first + next, first + sides + next, first + sides + i]
}
