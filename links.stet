// Finds where a plane parts a closed surface, as links between the edges that it crosses.
//
// A clipped face runs along the plane from where it leaves the kept side to where it comes back. A
// cut edge is a way out in one of its two faces and a way back in the other, so these links always
// join up into rings.

part proofs/links

import ./geometry { Face }
import ./mesh { next, previous }

// An edge that leaves the kept side. Its far end may be on the plane.
pub data CutEdge { kept: Int, dropped: Int }

// Leads from each face's way back to its way out. That's the way that a cap has to run.
pub type Links = Map<CutEdge, CutEdge>

// A vertex is kept if its depth is positive.
pub fn find(faces: [Face], depths: [F64]) -> Links {
  proved require mesh.is_closed(depths.size, faces)
  claim are_right(result, faces, depths) and form_rings(result)

  var links = Links()
  for f, face in faces {
    for at in 0..face.size {
      invariant come_from_faces(links, faces, depths)
      invariant every g in 0..f { has_keys(links, faces[g], depths, faces[g].size) }
      invariant has_keys(links, face, depths, at)

      if comes_back(face, depths, at) {
        links[way_back(face, at)] = way_out(face, kept_before(face, depths, at))
      }
    }
  }

  proof {
    found_links_are_right(links, faces, depths)
    found_links_form_rings(links, faces, depths)
  }

  links
}

// Says whether this corner is kept, and the one before it isn't.
pub fn comes_back(face: [Int], depths: [F64], at: Int) -> Bool {
  is_kept(depths, face[at]) and not is_kept(depths, face[previous(at, face.size)])
}

pub fn is_kept(depths: [F64], vertex: Int) -> Bool {
  depths.get(vertex) is some(depth) and depth > 0.0
}

pub fn way_back(face: [Int], at: Int) -> CutEdge {
  CutEdge { kept: face[at], dropped: face[previous(at, face.size)] }
}

pub fn way_out(face: [Int], at: Int) -> CutEdge {
  CutEdge { kept: face[at], dropped: face[next(at, face.size)] }
}

// Goes backward round the face, to the nearest corner that's kept.
pub fn kept_before(face: [Int], depths: [F64], at: Int) -> Int {
  require 0 <= at <= face.size
  claim if has_kept(face, depths) { is_gap(face, depths, result, at) }

  face[..at].find_last_where(corner => is_kept(depths, corner))
    else face.find_last_where(corner => is_kept(depths, corner))
    else at
}

// Every link is an edge of the surface that the plane crosses, and every face has its links.
pub spec fn are_right(links: Links, faces: [Face], depths: [F64]) -> Bool {
  (every edge, _ in links {
    is_kept(depths, edge.kept)
      and not is_kept(depths, edge.dropped)
      and mesh.uses_of(faces, edge.dropped, edge.kept) == 1
  }) and every face in faces { is_linked(links, face, depths) }
}

pub spec fn is_linked(links: Links, face: [Int], depths: [F64]) -> Bool {
  every at in 0..face.size {
    if comes_back(face, depths, at) {
      links.get(way_back(face, at)) == way_out(face, kept_before(face, depths, at))
    }
  }
}

// Each link leads to another, and no two lead to the same one.
pub spec fn form_rings(links: Links) -> Bool {
  (every _, following in links { links.has(following) }) and every a, after_a in links {
    every b, after_b in links { a == b or after_a != after_b }
  }
}

pub spec fn has_kept(face: [Int], depths: [F64]) -> Bool {
  any i in 0..face.size { is_kept(depths, face[i]) }
}

// The corner at `from` is kept, and none after it is until `to`.
pub spec fn is_gap(face: [Int], depths: [F64], from: Int, to: Int) -> Bool {
  0 <= from < face.size and is_kept(depths, face[from]) and every i in 0..face.size {
    if is_between(from, i, to) { not is_kept(depths, face[i]) }
  }
}

// Going forward round a ring. If the ends are the same, all the others are between them.
pub spec fn is_between(from: Int, at: Int, to: Int) -> Bool {
  if from < to { from < at < to } else { at > from or at < to }
}

// Goes forward round the face from a kept corner, to the next one.
pub spec fn kept_after(face: [Int], depths: [F64], at: Int) -> Int {
  claim if 0 <= at < face.size and is_kept(depths, face[at]) {
    0 <= result < face.size and is_kept(depths, face[result]) and is_gap(face, depths, at, result)
  }

  range_list(0, face.size).find_where(i => i > at and is_kept(depths, face[i]))
    else face.find_where(corner => is_kept(depths, corner))
    else at
}
