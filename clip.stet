// Keeps the part of a closed surface that's on one side of a plane, and closes it again.
//
// Which corners and edges the result has depends only on which side each vertex is said to be on,
// and never on coordinates. So it's closed even if rounding gives the sides a pattern that no real
// plane could.

import ./geometry { Face, Point }

pub data Clipped {
  vertices: List<Point> = [],
  faces: List<Face> = [],  // What's left of the old faces.

  // The new faces, which lie in the plane. There's one, unless the plane only grazes the surface.
  caps: List<Face> = [],
}

// An edge that leaves the kept side. Its far end may be on the plane.
data Crossing { kept: Int, dropped: Int }

// Keeps the side where the depths, one for each vertex, are positive. Zero is on the plane.
pub fn clip(vertices: [Point], faces: [Face], depths: [F64]) -> Clipped {
  require depths.size == vertices.size

  var clipped = Clipped {}, renumbered = List<Int?>.filled(vertices.size, none)
  for at, vertex in vertices {
    if depths[at] > 0.0 { renumbered[at] = clipped.add_vertex(vertex) }
  }

  var corners = Map<Crossing, Int>()
  for ring in rings(faces, depths) { clipped.add_cap(ring, vertices, depths, edit corners) }

  for face in faces {
    var remains = Face()
    for i, from in face {
      if renumbered[from] is some(corner) { remains.push(corner) }
      if crossing(from, face[(i + 1) % face.size], depths) is some(edge) {
        remains.push(corners.get(edge) else panic("every crossing is in a ring"))
      }
    }

    drop_repeats(edit remains)
    if not remains.is_empty() { clipped.faces.push(remains) }
  }

  clipped
}

fn Clipped.add_vertex(edit self, vertex: Point) -> Int {
  @vertices.push(vertex)
  @vertices.size - 1
}

// Adds the face that a ring outlines, and records which of its corners each crossing became.
fn Clipped.add_cap(
  edit self,
  ring: [Crossing],
  vertices: [Point],
  depths: [F64],
  edit corners: Map<Crossing, Int>,
) {
  // Neighbors in the ring that end at one vertex on the plane share a corner. Starting where a new
  // corner does keeps such a run together.
  start = ring.find_where(edge => not is_same_corner(edge, ring[ring.size - 1], depths)) else 0
  var cap = Face()
  for i in 0..ring.size {
    edge = ring[(start + i) % ring.size]
    if i == 0 or not is_same_corner(edge, ring[(start + i - 1) % ring.size], depths) {
      cap.push(@add_vertex(edge.point(vertices, depths)))
    }

    corners[edge] = cap[cap.size - 1]
  }

  // With fewer corners, the plane only touches a vertex or an edge, where the faces already meet.
  if cap.size >= 3 { @caps.push(cap) }
}

// Returns the crossings, in the order in which each cap has to visit them.
fn rings(faces: [Face], depths: [F64]) -> List<List<Crossing>> {
  // A clipped face runs along the plane from where it leaves the kept side to where it comes back,
  // so the cap's edge runs the other way. A crossing is a way out in one of its two faces and a way
  // back in the other, and so these links always join up into rings.
  var links = Map<Crossing, Crossing>(), edges = List<Crossing>()
  for face in faces {
    start = face.find_where(corner => depths[corner] > 0.0) else continue
    edges.clear()
    for i in start..start + face.size {
      if crossing(face[i % face.size], face[(i + 1) % face.size], depths) is some(edge) {
        edges.push(edge)
      }
    }

    for i in 0..edges.size by 2 { links[edges[i + 1]] = edges[i] }
  }

  var found = List<List<Crossing>>()
  for first in links.keys() {
    var ring = List<Crossing>(), edge = first
    while links.swap_remove(edge) is some(next) {
      ring.push(edge)
      edge = next
    }

    if not ring.is_empty() { found.push(ring) }
  }

  found
}

fn crossing(a: Int, b: Int, depths: [F64]) -> Crossing? {
  if (depths[a] > 0.0) == (depths[b] > 0.0) { return none }
  if depths[a] > 0.0 { Crossing { kept: a, dropped: b } } else { Crossing { kept: b, dropped: a } }
}

fn is_same_corner(a: Crossing, b: Crossing, depths: [F64]) -> Bool {
  a.dropped == b.dropped and (a.kept == b.kept or depths[a.dropped] == 0.0)
}

fn Crossing.point(self, vertices: [Point], depths: [F64]) -> Point {
  if depths[@dropped] == 0.0 { return vertices[@dropped] }

  // Starting from the same end, whichever side is kept, gives both pieces the very same point.
  (from, to) = (min(@kept, @dropped), max(@kept, @dropped))
  vertices[from] + (vertices[to] - vertices[from]) * (depths[from] / (depths[from] - depths[to]))
}

// A face that only touches the plane leaves and comes back at one corner.
fn drop_repeats(edit face: Face) {
  face.dedup()
  if face.size > 1 and face.first() == face.last() { face.truncate(face.size - 1) }
}
