// Why the links of a closed surface form rings.

part of links

spec fn come_from_faces(links: Links, faces: [Face], depths: [F64]) -> Bool {
  every edge, following in links {
    any f in 0..faces.size {
      any at in 0..faces[f].size { is_link(faces[f], depths, at, edge, following) }
    }
  }
}

spec fn is_link(face: [Int], depths: [F64], at: Int, edge: CutEdge, following: CutEdge) -> Bool {
  0 <= at < face.size
    and comes_back(face, depths, at)
    and edge == way_back(face, at)
    and following == way_out(face, kept_before(face, depths, at))
}

spec fn has_keys(links: Links, face: [Int], depths: [F64], end: Int) -> Bool {
  every at in 0..face.size {
    if at < end and comes_back(face, depths, at) { links.has(way_back(face, at)) }
  }
}

proof fn link_has_two_edges(
  face: [Int],
  depths: [F64],
  at: Int,
  edge: CutEdge,
  following: CutEdge,
) {
  require is_link(face, depths, at, edge, following)
  claim mesh.has_edge(face, edge.dropped, edge.kept)
  claim mesh.has_edge(face, following.kept, following.dropped)
  claim is_kept(depths, following.kept) and not is_kept(depths, following.dropped)
}

// Two links that share either end are the same link.
proof fn links_are_apart(
  faces: [Face],
  depths: [F64],
  f: Int,
  i: Int,
  a: CutEdge,
  after_a: CutEdge,
  g: Int,
  j: Int,
  b: CutEdge,
  after_b: CutEdge,
) {
  require mesh.is_closed(depths.size, faces), 0 <= f < faces.size, 0 <= g < faces.size
  require is_link(faces[f], depths, i, a, after_a), is_link(faces[g], depths, j, b, after_b)
  claim (a == b) == (after_a == after_b)

  mesh.edge_is_paired(faces, f, a.dropped, a.kept)
  mesh.edge_is_paired(faces, f, after_a.kept, after_a.dropped)
}

proof fn found_link_is_apart(
  links: Links,
  faces: [Face],
  depths: [F64],
  f: Int,
  i: Int,
  a: CutEdge,
  after_a: CutEdge,
) {
  require mesh.is_closed(depths.size, faces), come_from_faces(links, faces, depths)
  require 0 <= f < faces.size, is_link(faces[f], depths, i, a, after_a)
  claim every b, after_b in links { (a == b) == (after_a == after_b) } by {
    prove every g in 0..faces.size {
      every j in 0..faces[g].size {
        if is_link(faces[g], depths, j, b, after_b) { (a == b) == (after_a == after_b) }
      }
    } by {
      links_are_apart(faces, depths, f, i, a, after_a, g, j, b, after_b)
    }
  }
}

proof fn found_links_are_right(links: Links, faces: [Face], depths: [F64]) {
  require mesh.is_closed(depths.size, faces), come_from_faces(links, faces, depths)
  require every f in 0..faces.size { has_keys(links, faces[f], depths, faces[f].size) }
  claim are_right(links, faces, depths)

  prove every edge, following in links { mesh.uses_of(faces, edge.dropped, edge.kept) == 1 } by {
    prove every f in 0..faces.size {
      every at in 0..faces[f].size {
        if is_link(faces[f], depths, at, edge, following) {
          mesh.uses_of(faces, edge.dropped, edge.kept) == 1
        }
      }
    } by {
      mesh.edge_is_paired(faces, f, edge.dropped, edge.kept)
    }
  }

  prove every f in 0..faces.size { is_linked(links, faces[f], depths) } by {
    face = faces[f]
    prove every at in 0..face.size {
      if comes_back(face, depths, at) {
        links.get(way_back(face, at)) == way_out(face, kept_before(face, depths, at))
      }
    } by {
      found_link_is_apart(
        links,
        faces,
        depths,
        f,
        at,
        way_back(face, at),
        way_out(face, kept_before(face, depths, at)),
      )
    }
  }
}

// The face on the other side of a way out comes back along it.
proof fn way_out_is_a_way_back(links: Links, faces: [Face], depths: [F64], f: Int, edge: CutEdge) {
  require mesh.is_closed(depths.size, faces), 0 <= f < faces.size
  require every g in 0..faces.size { has_keys(links, faces[g], depths, faces[g].size) }
  require mesh.has_edge(faces[f], edge.kept, edge.dropped)
  require is_kept(depths, edge.kept), not is_kept(depths, edge.dropped)
  claim links.has(edge)

  mesh.edge_is_paired(faces, f, edge.kept, edge.dropped)
}

proof fn found_links_form_rings(links: Links, faces: [Face], depths: [F64]) {
  require mesh.is_closed(depths.size, faces), come_from_faces(links, faces, depths)
  require every f in 0..faces.size { has_keys(links, faces[f], depths, faces[f].size) }
  claim form_rings(links)

  prove every edge, following in links {
    links.has(following) and every b, after_b in links { edge == b or following != after_b }
  } by {
    prove every f in 0..faces.size {
      every at in 0..faces[f].size {
        if is_link(faces[f], depths, at, edge, following) {
          links.has(following) and every b, after_b in links { edge == b or following != after_b }
        }
      }
    } by {
      link_has_two_edges(faces[f], depths, at, edge, following)
      way_out_is_a_way_back(links, faces, depths, f, following)
      found_link_is_apart(links, faces, depths, f, at, edge, following)
    }
  }
}
