// Keeps the part of a closed surface that's on one side of a plane, and closes it again.
//
// Which corners and edges the result has depends only on which side each vertex is said to be on,
// and never on coordinates. So it's closed even if rounding gives the sides a pattern that no real
// plane could.

part proofs/clip

import ./geometry { Face, Point }
import ./links { CutEdge, Links, is_kept }
import ./mesh { has_edge, next, previous }
import ./seam { Seam }

pub data Clipped {
  vertices: List<Point> = [],
  faces: List<Face> = [],  // What's left of the old faces, in their order.

  // The new faces, which lie in the plane. There's one, unless the plane only grazes the surface.
  caps: List<Face> = [],

  // How many of the first vertices are on the plane. One where it only touches may be in no cap.
  rim_size: Size = 0,
}

// Everything that decides the piece's faces. Its vertices are the seam's corners, and then those
// that are kept.
data Plan {
  links: Links,
  seam: Seam,
  kept: List<Int>,      // The old numbers of the vertices that are kept.
  numbers: List<Int?>,  // The new number of each old vertex, if it's kept.
}

// Keeps the side where the depths, one for each vertex, are positive. Zero is on the plane.
pub fn clip(vertices: [Point], faces: [Face], depths: [F64]) -> Clipped {
  require depths.size == vertices.size
  proved require mesh.is_closed(vertices.size, faces)
  claim mesh.is_closed(result.vertices.size, result.faces + result.caps)

  plan = Plan.new(faces, depths)
  clipped = plan.clipped_faces(faces, depths)
  proof piece_is_closed(plan, faces, depths, clipped)
  Clipped {
    vertices: plan.seam.ends.map(edge => point_on(edge, vertices, depths))
      + plan.kept.map(at => vertices[at]),
    faces: clipped,
    caps: plan.seam.caps,
    rim_size: plan.seam.ends.size,
  }
}

// Says whether clipping leaves anything of a face. What it leaves is always one face.
pub fn has_remains(face: [Int], depths: [F64]) -> Bool {
  face.any(corner => is_kept(depths, corner))
}

fn Plan.new(faces: [Face], depths: [F64]) -> Plan {
  proved require mesh.is_closed(depths.size, faces)
  claim result.is_sound(depths) and links.are_right(result.links, faces, depths)
  claim result.seam.is_sewn(result.links)

  found = links.find(faces, depths)
  seam = Seam.new(found, depths)
  var kept = List<Int>(), numbers = List<Int?>.filled(depths.size, none)
  for vertex in 0..depths.size {
    // `kept` and `numbers` undo each other.
    invariant is_numbered(kept, numbers, seam.ends.size, depths, vertex)

    if not is_kept(depths, vertex) { continue }
    numbers[vertex] = seam.ends.size + kept.size
    kept.push(vertex)
  }

  Plan { links: found, seam, kept, numbers }
}

fn Plan.clipped_faces(self, faces: [Face], depths: [F64]) -> List<Face> {
  proved require @is_sound(depths), mesh.are_polygons(depths.size, faces)
  proved require every face in faces { links.is_linked(@links, face, depths) }
  claim @are_remains(faces, result)

  var clipped = List<Face>()
  for at, face in faces {
    // As many new faces have an edge as old ones had its source.
    invariant @are_remains(faces[..at], clipped)

    remains = @remains_of(face, depths)
    if not remains.is_empty() { clipped.push(remains) }
  }

  clipped
}

fn Plan.remains_of(self, face: [Int], depths: [F64]) -> Face {
  proved require @fits(face, depths)
  claim result.is_empty() or mesh.is_polygon(@size(), result)
  claim every from: Int {
    every to: Int { has_edge(result, from, to) == @comes_from(face, from, to) }
  }

  var remains = Face()
  for at, vertex in face {
    invariant @has_drawn(face, depths, at, remains)

    spec before = remains
    proof if not is_kept(depths, vertex) {
      step_keeps_drawing(self, face, depths, at, before, before)
    }

    number = @numbers[vertex] else continue
    if links.comes_back(face, depths, at) {
      // A face that only touches the plane leaves and comes back at one corner.
      edge = links.way_back(face, at)
      (out, back) = (@seam.corners[@links[edge]], @seam.corners[edge])
      if out != back { remains.push(out) }
      remains.push(back)
    }

    remains.push(number)
    proof step_keeps_drawing(self, face, depths, at, before, remains)
  }

  proof drawing_is_whole(self, face, depths, remains)
  remains
}

fn point_on(edge: CutEdge, vertices: [Point], depths: [F64]) -> Point {
  if depths[edge.dropped] == 0.0 { return vertices[edge.dropped] }

  // Starting from the same end, whichever side is kept, gives both pieces the very same point.
  (from, to) = (min(edge.kept, edge.dropped), max(edge.kept, edge.dropped))
  vertices[from] + (vertices[to] - vertices[from]) * (depths[from] / (depths[from] - depths[to]))
}
