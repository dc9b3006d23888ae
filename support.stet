// Tells a face that lies on the outside of a convex solid from one that's down in a dent.
//
// A face of a convex solid has a supporting plane: one that holds its corners, and has every vertex
// behind it. Rounding can tilt a narrow face a long way, so its own normal may not be that plane's.
// But the plane is still there, and this searches for it.

import vectors { Axis, Vec2, vec2, vec3 }
import ./blur { max_dent }
import ./geometry { Point, Vector }
import ./point_tree { PointTree }
import ./region

// If each vertex moves by the leeway, none ends up more than twice that beyond a face's corners.
// The normals that are tried here are up to sqrt(3) long, which makes it 3.47 times. The room
// between this and `max_dent` is what ends the search.
const max_true_rise = 3.6

// Each probe rules out at least 4/9 of the region, so this many leave less than an F64 resolves.
const max_probes = 128

// The normals whose part along one axis is `sign`, and whose other two parts are from -1 to 1. The
// six such windows cover every direction.
data Window { axis: Axis, sign: F64 }

// Returns a vertex that's more than `limit` beyond the face's lowest corner, if there is one.
pub fn find_above(
  tree: PointTree,
  vertices: [Point],
  face: [Int],
  normal: Vector,
  limit: F64,
) -> Int? {
  tree.find_beyond(lowest_corner(vertices, face, normal), normal, limit)
}

// Returns a normal along which no vertex is more than `max_dent * leeway` beyond any corner of the
// face. There is one if moving each vertex by up to `leeway` could make the solid convex.
pub fn find_normal(
  tree: PointTree,
  vertices: [Point],
  face: [Int],
  leeway: F64,
  guess: Vector,
) -> Vector? {
  if find_above(tree, vertices, face, guess, max_dent * leeway) is none { return guess }
  for turn in 0..6 {
    axis = (guess.dominant_axis() + turn) % 3
    sign = if (guess.component(axis) >= 0.0) == (turn < 3) { 1.0 } else { -1.0 }
    if search(tree, vertices, face, leeway, Window { axis, sign }) is some(normal) {
      return geometry.unit(normal)
    }
  }

  none
}

// Tries the normal in the middle of those that are left. A vertex that's too high along that one is
// also too high along about half of the others.
fn search(tree: PointTree, vertices: [Point], face: [Int], leeway: F64, window: Window) -> Vector? {
  var left = region.box(vec2(-1.0, -1.0), vec2(1.0, 1.0))
  for _ in 0..max_probes {
    normal = window.normal_at(try region.centroid(left))
    corner = lowest_corner(vertices, face, normal)
    above = tree.find_beyond(corner, normal, max_dent * leeway) else return normal
    rise = vertices[above] - corner
    left = region.trimmed(left, spot => window.normal_at(spot).dot(rise) - max_true_rise * leeway)
  }

  none
}

fn Window.normal_at(self, spot: Vec2<F64>) -> Vector {
  match @axis {
    0 => vec3(@sign, spot.x, spot.y)
    1 => vec3(spot.y, @sign, spot.x)
    else => vec3(spot.x, spot.y, @sign)
  }
}

fn lowest_corner(vertices: [Point], face: [Int], normal: Vector) -> Point {
  first = vertices[face[0]]
  vertices[face.min_by(corner => normal.dot(vertices[corner] - first)) else face[0]]
}
