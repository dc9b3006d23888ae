// Follows the links round each ring, and makes the corners and the faces that close a clipped
// surface.

part proofs/seam

import ./geometry { Face }
import ./links { CutEdge, Links, form_rings }
import ./mesh

pub data Seam {
  // The corner that each cut edge became. They're numbered from 0.
  corners: Map<CutEdge, Int> = Map(),

  // Neighbors in a ring that end at one vertex on the plane share a corner. This has the last of
  // each corner's cut edges.
  ends: List<CutEdge> = [],
  caps: List<Face> = [],
}

pub fn Seam.new(links: Links, depths: [F64]) -> Seam {
  proved require form_rings(links)
  claim result.is_sewn(links) and every edge, _ in links { result.corners.has(edge) }

  var seam = Seam {}

  // Starting a ring where a new corner does keeps that corner's cut edges together.
  for edge, following in links {
    invariant seam.is_sewn(links)

    if not is_same_corner(edge, following, depths) { seam.add_ring(links, following, depths) }
  }

  // Any ring that's left has only one corner.
  for edge, _ in links { seam.add_ring(links, edge, depths) }

  seam
}

// Adds the ring that `first` is in, unless it's there already.
fn Seam.add_ring(edit self, links: Links, first: CutEdge, depths: [F64]) {
  proved require form_rings(links), @is_sewn(links)
  claim @is_sewn(links)
  claim @corners.has(first) and every edge, _ in old @corners { @corners.has(edge) }

  if @corners.has(first) { return }
  start = @ends.size
  ring = ring_from(links, first)
  @add_corners(ring, depths)

  // With fewer corners, the plane only touches a vertex or an edge, where the faces already meet.
  if @ends.size - start >= 3 {
    @caps.push(List.filled_by(@ends.size - start, i => start + i))
  }

  // None of the ring had corners before, so the old corners and caps are undisturbed.
  proof {
    ring_is_new(old self, links, ring, 0)
    ring_is_sewn(old self, self, links, ring)
  }
}

fn Seam.add_corners(edit self, ring: [CutEdge], depths: [F64]) {
  proved require is_distinct(ring)
  claim identical(@caps, old @caps)
  claim every edge: CutEdge {
    @corners.has(edge) == ((old @corners).has(edge) or ring.has(edge))
  }

  claim has_added(old self, self, ring, ring.size)

  for i, edge in ring {
    invariant every other: CutEdge {
      @corners.has(other) == ((old @corners).has(other) or ring[..i].has(other))
    }

    invariant has_added(old self, self, ring, i)

    if i > 0 and is_same_corner(ring[i - 1], edge, depths) {
      @ends[@ends.size - 1] = edge
    } else {
      @ends.push(edge)
    }

    @corners[edge] = @ends.size - 1
  }
}

fn ring_from(links: Links, first: CutEdge) -> List<CutEdge> {
  proved require form_rings(links)
  claim terminates
  claim result.size > 0 and result[0] == first and is_ring(links, result)

  var ring: List<CutEdge> = [first], edge = links[first]
  while edge != first {
    invariant ring.size > 0 and ring[0] == first and links.get(ring[ring.size - 1]) == edge
    invariant every i in 1..ring.size { links.get(ring[i - 1]) == ring[i] }
    invariant is_distinct(ring) and ring.size <= links.size
    decreases links.size - ring.size

    ring.push(edge)
    edge = links[edge]
    proof pigeonhole(ring, item => item, links.keys())
  }

  ring
}

fn is_same_corner(a: CutEdge, b: CutEdge, depths: [F64]) -> Bool {
  a.dropped == b.dropped and (a.kept == b.kept or depths[a.dropped] == 0.0)
}

// Each corner is a run of cut edges that go to one dropped vertex, and only its last leads to
// another corner. The caps have an edge from each corner to the next, in a ring of three or more.
pub spec fn Seam.is_sewn(self, links: Links) -> Bool {
  @has_runs(links) and mesh.are_polygons(@ends.size, @caps) and every from: Int {
    every to: Int {
      mesh.uses_of(@caps, from, to) == Int(@leads(links, from, to) and not @leads(links, to, from))
    }
  }
}

pub spec fn Seam.has_runs(self, links: Links) -> Bool {
  (every corner in 0..@ends.size { @corners.get(@ends[corner]) == corner })
    and every edge, corner in @corners {
      0 <= corner < @ends.size
        and @ends[corner].dropped == edge.dropped
        and links.get(edge) is some(following)
        and @corners.has(following)
        and (@corners.get(following) == corner or @ends[corner] == edge)
    }
}

pub spec fn Seam.leads(self, links: Links, from: Int, to: Int) -> Bool {
  0 <= from < @ends.size
    and links.get(@ends[from]) is some(following)
    and @corners.get(following) == to
}
