// A slow and plain way to measure a cut, which shares no code with the package.

import vectors { Vec3 }
import ./geometry { Plane }
import ./polyhedron { Polyhedron }

// Returns the fraction of a solid that's below a plane. It splits the solid into tetrahedra, and
// splits those at the plane until each is wholly on one side.
pub fn fraction_below(solid: Polyhedron, plane: Plane) -> F64 {
  var below = 0.0, whole = 0.0
  for face in solid.faces {
    for i in 2..face.size {
      corners = [0, face[0], face[i - 1], face[i]].map(at => solid.vertices[at])
      volume = tetrahedron_volume(corners)
      whole += volume
      below += volume * share_below(corners.map(corner => corner.dot(plane.normal) - plane.height))
    }
  }

  below / whole
}

pub fn volume(solid: Polyhedron) -> F64 {
  var sum = 0.0
  for face in solid.faces {
    for i in 2..face.size {
      sum += tetrahedron_volume([0, face[0], face[i - 1], face[i]].map(at => solid.vertices[at]))
    }
  }

  sum
}

// Returns how far rounding may take a plane from its fraction. The tests use this in place of the
// solid's own tolerance, which is looser, and which a slip could widen along with the error. It
// allows nothing for a precision.
pub fn rounding_limit(solid: Polyhedron) -> F64 {
  var low = solid.vertices[0], high = solid.vertices[0]
  for vertex in solid.vertices { (low, high) = (low.min(vertex), high.max(vertex)) }
  reach = low.abs().max(high.abs()).length()
  (2e-14 * reach * (high - low).length_squared() + 2e-292) / volume(solid)
}

// A warped face has no one surface, and a piece may split it into other triangles than the whole
// did. This returns the fraction that's at stake: the sum of each face's area times its warp.
pub fn warp_limit(solid: Polyhedron) -> F64 {
  var sum = 0.0
  for face in solid.faces {
    if face.size == 3 { continue }
    corners = face.map(at => solid.vertices[at] - solid.vertices[face[0]])
    var area = Vec3<F64>.zero()
    for i in 2..face.size { area += corners[i - 1].cross(corners[i]) / 2.0 }
    heights = corners.map(corner => corner.dot(area))
    sum += (heights.max() else 0.0) - (heights.min() else 0.0)
  }

  sum / volume(solid)
}

fn tetrahedron_volume(corners: [Vec3<F64>]) -> F64 {
  (corners[1] - corners[0]).dot((corners[2] - corners[0]).cross(corners[3] - corners[0])) / 6.0
}

// The heights are those of a tetrahedron's corners over the plane.
fn share_below(heights: [F64]) -> F64 {
  under = heights.find_where(height => height < 0.0) else return 0.0
  over = heights.find_where(height => height > 0.0) else return 1.0
  t = heights[under] / (heights[under] - heights[over])
  t * share_below(on_plane(heights, over)) + (1.0 - t) * share_below(on_plane(heights, under))
}

fn on_plane(heights: [F64], corner: Int) -> List<F64> {
  List.filled_by(4, i => if i == corner { 0.0 } else { heights[i] })
}

// Says whether every edge is in exactly two faces, which run along it in opposite ways, and whether
// those faces are real polygons that use all of the vertices.
pub fn is_closed(vertex_count: Int, faces: [List<Int>]) -> Bool {
  var sharers = Map<(Int, Int), List<Int>>(), used = Set<Int>()
  for face in faces {
    if face.size < 3 or Set.of(face).size < face.size { return false }
    used.extend(face)
    for i, to in face {
      from = face[(i + face.size - 1) % face.size]
      sharers.get_or_insert((min(from, to), max(from, to)), []).push(from)
    }
  }

  used == Set.of(List.filled_by(vertex_count, i => i))
    and sharers.all((_, starts) => starts.size == 2 and starts[0] != starts[1])
}

// Says whether some triangles fit together edge to edge, with just the face's edges left over.
pub fn is_tiling(face: [Int], triangles: [List<Int>]) -> Bool {
  var left_over = Set<(Int, Int)>()
  for triangle in triangles {
    for i, from in triangle {
      to = triangle[(i + 1) % 3]
      if left_over.has((from, to)) { return false }
      if left_over.has((to, from)) {
        left_over.swap_remove((to, from))
      } else {
        left_over.add((from, to))
      }
    }
  }

  left_over == Set.of(List.filled_by(face.size, i => (face[i], face[(i + 1) % face.size])))
}

// Returns the least of a triangle's three heights.
pub fn width(corners: [Vec3<F64>]) -> F64 {
  sides = [corners[1] - corners[0], corners[2] - corners[1], corners[0] - corners[2]]
  longest = sides.max_by(side => side.length()) else panic("there are three")
  along = longest.normalize() else return 0.0
  sides.map(side => side.cross(along).length()).max() else 0.0
}

// Returns the least sum of faults that any way of splitting a polygon into triangles has.
pub fn fewest_faults(corners: [Int], faults_of: fn([Int]) -> Int) -> Int {
  var fewest = Map<(Int, Int), Int>()
  for span in 1..corners.size {
    for a in 0..corners.size - span {
      c = a + span
      sums = List.filled_by(span - 1, i => {
        b = a + 1 + i
        fewest[(a, b)] + fewest[(b, c)] + faults_of([corners[a], corners[b], corners[c]])
      })

      fewest[(a, c)] = sums.min() else 0
    }
  }

  fewest[(0, corners.size - 1)]
}

// Returns how far the ends of two of a path's edges would have to move, relative to each other, to
// undo their crossing. It's the most for any two, and 0 if none cross. The path is level.
pub fn deepest_crossing(path: [Vec3<F64>]) -> F64 {
  var deepest = 0.0
  for i in 1..path.size {
    for j in i + 2..path.size {
      (a, b, c, d) = (path[i - 1], path[i], path[j - 1], path[j])
      ends = [(a, b, c), (a, b, d), (c, d, a), (c, d, b)]
      sides = ends.map(((from, to, end)) => (to - from).cross(end - from).z)
      if sides[0] * sides[1] >= 0.0 or sides[2] * sides[3] >= 0.0 { continue }
      distances = ends.map(((from, to, end)) => {
        t = (end - from).dot(to - from) / (to - from).length_squared()
        (from.mix(to, t.clamp(0.0, 1.0)) - end).length()
      })

      deepest = max(deepest, distances.min() else 0.0)
    }
  }

  deepest
}
