// Why adding a ring keeps a seam sewn.

part of seam

spec fn is_distinct(ring: [CutEdge]) -> Bool {
  every i in 0..ring.size {
    every j in 0..ring.size { i == j or ring[i] != ring[j] }
  }
}

spec fn is_ring(links: Links, ring: [CutEdge]) -> Bool {
  is_distinct(ring)
    and every i in 0..ring.size { links.get(ring[i]) == ring[mesh.next(i, ring.size)] }
}

spec fn Seam.corner(self, edge: CutEdge) -> Int { @corners.get(edge) else -1 }

// The first few of a ring's cut edges have been given new corners, in order.
spec fn has_added(before: Seam, after: Seam, ring: [CutEdge], count: Int) -> Bool {
  (start, end) = (before.ends.size, after.ends.size)
  0 <= count <= ring.size
    and start <= end
    and (if count == 0 {
      start == end
    } else {
      after.corner(ring[0]) == start
        and after.corner(ring[count - 1]) == end - 1
        and start < end
        and after.ends[end - 1] == ring[count - 1]
    })
    and (every corner in 0..start { after.ends[corner] == before.ends[corner] })
    and (every edge: CutEdge {
      after.corners.get(edge) == before.corners.get(edge) or any i in 0..count { ring[i] == edge }
    })
    and (every i in 0..count {
      start <= after.corner(ring[i]) < end
        and after.ends[after.corner(ring[i])].dropped == ring[i].dropped
    })
    and (every i in 0..count - 1 {
      after.corner(ring[i + 1]) == after.corner(ring[i])
        or (after.corner(ring[i]) < end - 1 and after.ends[after.corner(ring[i])] == ring[i])
    })
    and every corner in start..end - 1 {
      any i in 0..count - 1 {
        after.ends[corner] == ring[i]
          and after.corner(ring[i]) == corner
          and after.corner(ring[i + 1]) == corner + 1
      }
    }
}

// A seam has all of a ring or none of it, since from any cut edge the links lead to the first.
proof fn ring_is_new(seam: Seam, links: Links, ring: [CutEdge], at: Size) {
  require seam.has_runs(links), is_ring(links, ring), at < ring.size, not seam.corners.has(ring[0])
  decreases ring.size - at
  claim every i in at..ring.size { not seam.corners.has(ring[i]) }

  if at + 1 < ring.size { ring_is_new(seam, links, ring, at + 1) }
}

proof fn ring_has_runs(before: Seam, after: Seam, links: Links, ring: [CutEdge]) {
  require before.has_runs(links), is_ring(links, ring), ring.size > 0
  require has_added(before, after, ring, ring.size)
  require every i in 0..ring.size { not before.corners.has(ring[i]) }
  claim after.has_runs(links)
  claim every from: Int {
    every to: Int {
      after.leads(links, from, to)
        == (before.leads(links, from, to)
          or goes_round(before.ends.size, after.ends.size, from, to))
    }
  }

  (start, end) = (before.ends.size, after.ends.size)
  prove every edge, corner in before.corners { after.corners.get(edge) == corner }
  prove every corner in start..end { after.corners.get(after.ends[corner]) == corner }
  prove every i in 0..ring.size {
    following = ring[mesh.next(i, ring.size)]
    after.corners.has(following)
      and (after.corner(following) == after.corner(ring[i])
        or after.ends[after.corner(ring[i])] == ring[i])
  }

  prove every corner in start..end {
    after.leads(links, corner, if corner + 1 < end { corner + 1 } else { start })
  }
}

spec fn goes_round(start: Int, end: Int, from: Int, to: Int) -> Bool {
  start <= from < end and to == if from + 1 < end { from + 1 } else { start }
}

proof fn cap_goes_round(cap: [Int], start: Int) {
  require every i in 0..cap.size { cap[i] == start + i }
  claim every from: Int {
    every to: Int {
      mesh.has_edge(cap, from, to) == goes_round(start, start + cap.size, from, to)
    }
  } by {
    if goes_round(start, start + cap.size, from, to) {
      prove cap[from - start] == from and cap[mesh.next(from - start, cap.size)] == to
    }
  }
}

proof fn ring_is_sewn(before: Seam, after: Seam, links: Links, ring: [CutEdge]) {
  require before.is_sewn(links), is_ring(links, ring), ring.size > 0
  require has_added(before, after, ring, ring.size)
  require every i in 0..ring.size { not before.corners.has(ring[i]) }
  require if after.ends.size - before.ends.size >= 3 {
    after.caps.size == before.caps.size + 1
      and after.caps[..before.caps.size] == before.caps
      and after.caps[before.caps.size] == range_list(before.ends.size, after.ends.size)
  } else {
    after.caps == before.caps
  }

  claim after.is_sewn(links)

  (start, end) = (before.ends.size, after.ends.size)
  ring_has_runs(before, after, links, ring)
  if end - start >= 3 { cap_goes_round(after.caps[before.caps.size], start) }
  prove mesh.are_polygons(end, after.caps)
}
