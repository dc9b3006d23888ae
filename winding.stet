// Counts how many times a closed surface goes round the space inside it.
//
// A surface that goes round twice can have every face on the outside of a convex solid, and pass
// Euler's formula too. But its volume counts double.

import ./geometry { Face, Point, Vector }
import ./mesh { next }

// Slices the surface level with its center of mass, and follows the slice's rim round that center.
// The center of a convex solid is well away from every face, so rounding can't change the count.
pub fn count(vertices: [Point], faces: [Face], volume: F64) -> Int {
  center = center_of_mass(vertices, faces, volume)
  offsets = vertices.map(vertex => (vertex - vertices[0]) - center)
  var turns = 0
  for face in faces {
    for i in 2..face.size {
      turns += passes([offsets[face[0]], offsets[face[i - 1]], offsets[face[i]]])
    }
  }

  turns
}

// It's measured from the first vertex, which keeps the digits of a distant solid.
fn center_of_mass(vertices: [Point], faces: [Face], volume: F64) -> Vector {
  var center = Vector.zero()
  for face in faces {
    for i in 2..face.size {
      [a, b, c] = [face[0], face[i - 1], face[i]]
      area = geometry.triangle_area_vector(vertices, a, b, c)
      share = (vertices[a] - vertices[0]).dot(area) / (3.0 * volume)
      sum = (vertices[a] - vertices[0]) + (vertices[b] - vertices[0]) + (vertices[c] - vertices[0])
      center += sum * (share / 4.0)
    }
  }

  center
}

// Returns 1 if the triangle's part of the rim passes the positive x axis counterclockwise, -1
// if it passes clockwise, and otherwise 0.
fn passes(corners: [Vector; 3]) -> Int {
  var start = Vector.zero(), end = Vector.zero()
  for i, from in corners {
    to = corners[next(i, 3)]
    if from.z > 0.0 and to.z <= 0.0 { start = level_point(from, to) }
    if from.z <= 0.0 and to.z > 0.0 { end = level_point(to, from) }
  }

  if (start.y > 0.0) == (end.y > 0.0) { return 0 }
  x = start.x + (end.x - start.x) * (start.y / (start.y - end.y))
  if x <= 0.0 { 0 } else if end.y > 0.0 { 1 } else { -1 }
}

// Both of an edge's triangles get the very same point, so the rim has no gaps.
fn level_point(over: Vector, under: Vector) -> Vector {
  over + (under - over) * (over.z / (over.z - under.z))
}
