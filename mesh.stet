// What it means for faces to form a closed surface. None of it depends on coordinates.

import ./geometry { Face }

// The vertices that each edge goes from and to.
pub type Edges = Set<(Int, Int)>

// Every edge is in exactly two faces, which run along it in opposite ways.
pub spec fn is_closed(vertex_count: Int, faces: [Face]) -> Bool {
  are_polygons(vertex_count, faces) and has_paired_edges(faces)
}

pub spec fn are_polygons(vertex_count: Int, faces: [Face]) -> Bool {
  every face in faces { is_polygon(vertex_count, face) }
}

// A polygon lists three or more of the vertices, once each.
pub spec fn is_polygon(vertex_count: Int, face: [Int]) -> Bool {
  face.size >= 3
    and (every i in 0..face.size { 0 <= face[i] < vertex_count })
    and every i in 0..face.size {
      every j in 0..face.size { i == j or face[i] != face[j] }
    }
}

pub spec fn has_paired_edges(faces: [Face]) -> Bool {
  every from: Int {
    every to: Int {
      uses_of(faces, from, to) == uses_of(faces, to, from) and uses_of(faces, from, to) <= 1
    }
  }
}

// Counts the faces that go straight from one vertex to another.
pub spec fn uses_of(faces: [Face], from: Int, to: Int) -> Int {
  faces.count(face => has_edge(face, from, to))
}

pub spec fn has_edge(face: [Int], from: Int, to: Int) -> Bool {
  has_edge_before(face, face.size, from, to)
}

// Says whether one of the face's first few corners starts that edge.
pub spec fn has_edge_before(face: [Int], end: Int, from: Int, to: Int) -> Bool {
  any i in 0..face.size {
    i < end and face[i] == from and face[if i + 1 < face.size { i + 1 } else { 0 }] == to
  }
}

// Returns the position after this one, in a ring of `size` items.
pub fn next(at: Int, size: Size) -> Int {
  if at < size - 1 { at + 1 } else { 0 }
}

pub fn previous(at: Int, size: Size) -> Int {
  if at > 0 { at - 1 } else { size - 1 }
}

// Returns the vertices before and after one of a face's corners.
pub fn neighbors(face: [Int], at: Int) -> (Int, Int) {
  (face[previous(at, face.size)], face[next(at, face.size)])
}

pub proof fn turning_over_keeps_it_closed(vertex_count: Int, faces: [Face], turned: [Face]) {
  require is_closed(vertex_count, faces), turned.size == faces.size
  require every i in 0..faces.size { turned[i] == faces[i].reversed() }
  claim is_closed(vertex_count, turned)

  prove every from: Int {
    every to: Int { uses_of(turned, from, to) == uses_of(faces, to, from) }
  } by {
    prove every i in 0..faces.size {
      has_edge(turned[i], from, to) == has_edge(faces[i], to, from)
    }
  }
}

// No two faces have the same edge, and some face has it the other way.
pub proof fn edge_is_paired(faces: [Face], f: Int, from: Int, to: Int) {
  require has_paired_edges(faces), 0 <= f < faces.size, has_edge(faces[f], from, to)
  claim uses_of(faces, from, to) == 1
  claim every g in 0..faces.size {
    if has_edge(faces[g], from, to) { g == f }
  }

  claim any g in 0..faces.size { has_edge(faces[g], to, from) }

  prove uses_of(faces, from, to) == 1
  prove uses_of(faces, to, from) == 1
}
