// Follows the links round each ring, and makes the corners and the faces that close a clipped
// surface.

import ./geometry { Face }
import ./links { Crossing, Links }

pub data Seam {
  // The corner that each crossing became. They're numbered from 0.
  corners: Map<Crossing, Int> = Map(),

  // Neighbors in a ring that end at one vertex on the plane share a corner. This has the last of
  // each corner's crossings.
  ends: List<Crossing> = [],
  caps: List<Face> = [],
}

pub fn Seam.new(links: Links, depths: [F64]) -> Seam {
  var seam = Seam {}

  // Starting a ring where a new corner does keeps that corner's crossings together.
  for edge, following in links {
    if not is_same_corner(edge, following, depths) { seam.add_ring(links, following, depths) }
  }

  // Any ring that's left has only one corner.
  for edge, _ in links { seam.add_ring(links, edge, depths) }
  seam
}

// Adds the ring that `first` is in, unless it's there already.
fn Seam.add_ring(edit self, links: Links, first: Crossing, depths: [F64]) {
  if @corners.has(first) { return }
  start = @ends.size
  @add_corners(ring_from(links, first), depths)

  // With fewer corners, the plane only touches a vertex or an edge, where the faces already meet.
  if @ends.size - start >= 3 {
    @caps.push(List.filled_by(@ends.size - start, i => start + i))
  }
}

fn Seam.add_corners(edit self, ring: [Crossing], depths: [F64]) {
  for i, edge in ring {
    if i > 0 and is_same_corner(ring[i - 1], edge, depths) {
      @ends[@ends.size - 1] = edge
    } else {
      @ends.push(edge)
    }

    @corners[edge] = @ends.size - 1
  }
}

fn ring_from(links: Links, first: Crossing) -> List<Crossing> {
  var ring: List<Crossing> = [first], edge = links[first]
  while edge != first {
    ring.push(edge)
    edge = links[edge]
  }

  ring
}

fn is_same_corner(a: Crossing, b: Crossing, depths: [F64]) -> Bool {
  a.dropped == b.dropped and (a.kept == b.kept or depths[a.dropped] == 0.0)
}
