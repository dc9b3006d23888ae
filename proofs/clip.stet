// Why a clipped surface is closed.
//
// Each edge of a clipped face comes from one edge of the old face, its source. So as many of the
// new faces have an edge as old faces had its source, which is one. An edge with a kept end has the
// reverse source when it's reversed. One between two corners is matched by a cap, or by another
// face if their ring has only those two.

part of clip

spec fn Plan.size(self) -> Int { @seam.ends.size + @kept.size }

spec fn is_numbered(kept: [Int], numbers: [Int?], first: Int, depths: [F64], end: Int) -> Bool {
  numbers.size == depths.size
    and (every i in 0..kept.size {
      0 <= kept[i] < end
        and kept[i] < numbers.size
        and numbers[kept[i]] is some(number)
        and number == first + i
    })
    and every vertex in 0..numbers.size {
      if numbers[vertex] is some(number) {
        is_kept(depths, vertex)
          and first <= number < first + kept.size
          and kept[number - first] == vertex
      } else {
        vertex >= end or not is_kept(depths, vertex)
      }
    }
}

spec fn Plan.is_sound(self, depths: [F64]) -> Bool {
  is_numbered(@kept, @numbers, @seam.ends.size, depths, depths.size)
    and @seam.has_runs(@links)
    and every edge, _ in @links {
      @seam.corners.has(edge) and is_kept(depths, edge.kept) and not is_kept(depths, edge.dropped)
    }
}

spec fn Plan.fits(self, face: [Int], depths: [F64]) -> Bool {
  @is_sound(depths) and mesh.is_polygon(depths.size, face) and links.is_linked(@links, face, depths)
}

spec fn Plan.number(self, vertex: Int) -> Int { (@numbers.get(vertex) else none) else -1 }

spec fn Plan.corner(self, edge: CutEdge) -> Int { @seam.corners.get(edge) else -1 }

// Returns the old vertex that a new one is, or for a corner, the dropped one that it replaces.
spec fn Plan.origin(self, vertex: Int) -> Int {
  if vertex < @seam.ends.size {
    @seam.ends.get(vertex)?.dropped else -1
  } else {
    @kept.get(vertex - @seam.ends.size) else -1
  }
}

spec fn Plan.source(self, from: Int, to: Int) -> (Int, Int)? {
  if not (0 <= from < @size() and 0 <= to < @size()) { return none }
  (a, b) = (@origin(from), @origin(to))
  (is_from_corner, is_to_corner) = (from < @seam.ends.size, to < @seam.ends.size)
  if is_from_corner and is_to_corner {
    return if from != to and @seam.leads(@links, to, from) {
      (b, @seam.ends[to].kept)
    } else {
      none
    }
  }

  if is_from_corner and @corner(CutEdge { kept: b, dropped: a }) != from { return none }
  if is_to_corner and @corner(CutEdge { kept: a, dropped: b }) != to { return none }
  (a, b)
}

spec fn Plan.comes_from(self, face: [Int], from: Int, to: Int) -> Bool {
  @source(from, to) is some((a, b)) and has_edge(face, a, b)
}

spec fn Plan.are_remains(self, faces: [Face], clipped: [Face]) -> Bool {
  mesh.are_polygons(@size(), clipped) and every from: Int {
    every to: Int {
      mesh.uses_of(clipped, from, to) == faces.count(face => @comes_from(face, from, to))
    }
  }
}

proof fn piece_is_closed(plan: Plan, faces: [Face], depths: [F64], clipped: [Face]) {
  require mesh.has_paired_edges(faces), plan.are_remains(faces, clipped)
  require plan.seam.is_sewn(plan.links), links.are_right(plan.links, faces, depths)
  claim mesh.is_closed(plan.size(), clipped + plan.seam.caps)

  prove every from: Int {
    every to: Int {
      mesh.uses_of(clipped + plan.seam.caps, from, to)
          == mesh.uses_of(clipped + plan.seam.caps, to, from)
        and mesh.uses_of(clipped + plan.seam.caps, from, to) <= 1
    }
  } by {
    edge_is_as_used_as_its_source(plan, faces, clipped, from, to)
    edge_is_as_used_as_its_source(plan, faces, clipped, to, from)
  }
}

proof fn edge_is_as_used_as_its_source(
  plan: Plan,
  faces: [Face],
  clipped: [Face],
  from: Int,
  to: Int,
) {
  require plan.are_remains(faces, clipped)
  claim mesh.uses_of(clipped, from, to)
    == if plan.source(from, to) is some((a, b)) { mesh.uses_of(faces, a, b) } else { 0 }
}

// The rest follows one face, as it's drawn a kept corner at a time.

// Returns the last vertex that's drawn before this position's.
spec fn Plan.pen(self, face: [Int], depths: [F64], at: Int) -> Int {
  if 0 <= at <= face.size {
    @number(face.get(links.kept_before(face, depths, at)) else -1)
  } else {
    -1
  }
}

spec fn Plan.corner_back(self, face: [Int], at: Int) -> Int {
  if 0 <= at < face.size { @corner(links.way_back(face, at)) } else { -1 }
}

spec fn Plan.corner_out(self, face: [Int], at: Int) -> Int {
  if 0 <= at < face.size and @links.get(links.way_back(face, at)) is some(out) {
    @corner(out)
  } else {
    -1
  }
}

// Says whether the step at this position draws that edge.
spec fn Plan.draws(self, face: [Int], depths: [F64], at: Int, from: Int, to: Int) -> Bool {
  if not (0 <= at < face.size and is_kept(depths, face[at])) { return false }
  (pen, number) = (@pen(face, depths, at), @number(face[at]))
  if not links.comes_back(face, depths, at) { return from == pen and to == number }
  (out, back) = (@corner_out(face, at), @corner_back(face, at))
  (from == pen and to == out)
    or (from == out and to == back and out != back)
    or (from == back and to == number)
}

spec fn Plan.step(self, face: [Int], depths: [F64], at: Int) -> [Int] {
  if not (0 <= at < face.size and is_kept(depths, face[at])) { return [] }
  if not links.comes_back(face, depths, at) { return [@number(face[at])] }
  (out, back) = (@corner_out(face, at), @corner_back(face, at))
  if out == back { [back, @number(face[at])] } else { [out, back, @number(face[at])] }
}

spec fn before_item(start: Int, path: [Int], at: Int) -> Int {
  if 0 < at <= path.size { path[at - 1] } else { start }
}

spec fn path_has(start: Int, path: [Int], from: Int, to: Int) -> Bool {
  any i in 0..path.size { path[i] == to and before_item(start, path, i) == from }
}

spec fn Plan.has_drawn(self, face: [Int], depths: [F64], end: Int, path: [Int]) -> Bool {
  start = @pen(face, depths, 0)
  (links.has_kept(face, depths) or path.size == 0)
    and (path.size == 0 or before_item(start, path, path.size) >= @seam.ends.size)
    and (not links.has_kept(face, depths)
      or before_item(start, path, path.size) == @pen(face, depths, end))
    and (every i in 0..path.size {
      every j in 0..path.size { i == j or path[i] != path[j] }
    })
    and every from: Int {
      every to: Int {
        path_has(start, path, from, to) == any at in 0..end { @draws(face, depths, at, from, to) }
      }
    }
}

proof fn step_keeps_drawing(
  plan: Plan,
  face: [Int],
  depths: [F64],
  at: Int,
  before: [Int],
  after: [Int],
) {
  require plan.fits(face, depths), 0 <= at < face.size, plan.has_drawn(face, depths, at, before)
  require after == before + plan.step(face, depths, at)
  claim plan.has_drawn(face, depths, at + 1, after)

  start = plan.pen(face, depths, 0)
  step = plan.step(face, depths, at)
  if is_kept(depths, face[at]) {
    step_is_new(plan, face, depths, at, before)
    prove every from: Int {
      every to: Int {
        path_has(start, after, from, to)
          == (path_has(start, before, from, to) or plan.draws(face, depths, at, from, to))
      }
    } by {
      paths_join(start, before, step, from, to)
      step_draws(plan, face, depths, at, from, to)
    }
  }
}

proof fn paths_join(start: Int, first: [Int], second: [Int], from: Int, to: Int) {
  claim path_has(start, first + second, from, to)
    == (path_has(start, first, from, to)
      or path_has(before_item(start, first, first.size), second, from, to))
}

proof fn step_draws(plan: Plan, face: [Int], depths: [F64], at: Int, from: Int, to: Int) {
  claim path_has(plan.pen(face, depths, at), plan.step(face, depths, at), from, to)
    == plan.draws(face, depths, at, from, to)
}

proof fn step_is_new(plan: Plan, face: [Int], depths: [F64], at: Int, before: [Int]) {
  require plan.fits(face, depths), 0 <= at < face.size, plan.has_drawn(face, depths, at, before)
  claim every i in 0..before.size {
    every vertex in plan.step(face, depths, at) { before[i] != vertex }
  } by {
    from = before_item(plan.pen(face, depths, 0), before, i)
    prove every earlier in 0..at {
      if plan.draws(face, depths, earlier, from, before[i]) {
        not plan.step(face, depths, at).has(before[i])
      }
    } by {
      if plan.step(face, depths, at).has(before[i]) {
        steps_are_apart(plan, face, depths, earlier, at, before[i])
      }
    }
  }
}

// A step's vertices come from its own corner, or from the gap before it.
proof fn step_stays_in_its_gap(plan: Plan, face: [Int], depths: [F64], at: Int, vertex: Int) {
  require plan.fits(face, depths), plan.step(face, depths, at).has(vertex)
  claim 0 <= at < face.size and is_kept(depths, face[at])
  claim any i in 0..face.size {
    face[i] == plan.origin(vertex)
      and (i == at or links.is_between(links.kept_before(face, depths, at), i, at))
  }
}

proof fn step_is_sound(plan: Plan, face: [Int], depths: [F64], at: Int) {
  require plan.fits(face, depths), 0 <= at < face.size, is_kept(depths, face[at])

  spec gap = links.kept_before(face, depths, at)
  spec (first, last) = (next(gap, face.size), previous(at, face.size))
  spec (out, back) = (plan.corner_out(face, at), plan.corner_back(face, at))
  claim links.is_gap(face, depths, gap, at)
  claim plan.seam.ends.size <= plan.number(face[at]) < plan.size()
    and plan.origin(plan.number(face[at])) == face[at]
  claim plan.seam.ends.size <= plan.pen(face, depths, at) < plan.size()
    and plan.origin(plan.pen(face, depths, at)) == face[gap]
  claim if links.comes_back(face, depths, at) {
    links.is_between(gap, first, at)
      and links.is_between(gap, last, at)
      and 0 <= out < plan.seam.ends.size
      and plan.origin(out) == face[first]
      and 0 <= back < plan.seam.ends.size
      and plan.origin(back) == face[last]
      and out == plan.corner(links.way_out(face, gap))
      and (out == back or plan.seam.ends[back] == links.way_back(face, at))
  } else {
    gap == last
  }
}

proof fn steps_are_apart(plan: Plan, face: [Int], depths: [F64], a: Int, b: Int, vertex: Int) {
  require plan.fits(face, depths)
  require plan.step(face, depths, a).has(vertex), plan.step(face, depths, b).has(vertex)
  claim a == b

  step_stays_in_its_gap(plan, face, depths, a, vertex)
  step_stays_in_its_gap(plan, face, depths, b, vertex)
}

proof fn source_is_drawn(plan: Plan, face: [Int], depths: [F64], i: Int, from: Int, to: Int) {
  require plan.fits(face, depths), 0 <= i < face.size
  require plan.source(from, to) is some((a, b)) and a == face[i] and b == face[next(i, face.size)]
  claim any at in 0..face.size { plan.draws(face, depths, at, from, to) }

  if from >= plan.seam.ends.size {
    prove is_kept(depths, face[i]) and plan.number(face[i]) == from
    at = links.kept_after(face, depths, i)
    step_is_sound(plan, face, depths, at)
    prove links.kept_before(face, depths, at) == i
    prove is_kept(depths, face[next(i, face.size)]) == (to >= plan.seam.ends.size)
    prove links.comes_back(face, depths, at) == (to < plan.seam.ends.size)
    prove plan.draws(face, depths, at, from, to)
  } else {
    at = next(i, face.size)
    prove previous(at, face.size) == i
    prove plan.seam.corners.has(links.way_back(face, at))
    prove links.comes_back(face, depths, at)
    prove plan.draws(face, depths, at, from, to)
  }
}

proof fn drawing_is_whole(plan: Plan, face: [Int], depths: [F64], path: [Int]) {
  require plan.fits(face, depths), plan.has_drawn(face, depths, face.size, path)
  claim every from: Int {
    every to: Int { has_edge(path, from, to) == plan.comes_from(face, from, to) }
  }

  claim path.size == 0 or mesh.is_polygon(plan.size(), path)

  start = plan.pen(face, depths, 0)

  prove every from: Int {
    every to: Int { has_edge(path, from, to) == plan.comes_from(face, from, to) }
  } by {
    prove every at in 0..face.size {
      if plan.draws(face, depths, at, from, to) { plan.comes_from(face, from, to) }
    }

    prove every i in 0..face.size {
      if plan.source(from, to) is some((a, b)) and a == face[i] and b == face[next(i, face.size)] {
        path_has(start, path, from, to)
      }
    } by {
      source_is_drawn(plan, face, depths, i, from, to)
    }
  }

  if path.size > 0 { remains_are_a_polygon(plan, face, depths, path) }
}

// With under three vertices, the old face would have had to run both ways along an edge.
proof fn remains_are_a_polygon(plan: Plan, face: [Int], depths: [F64], path: [Int]) {
  require mesh.is_polygon(depths.size, face),
    path.size > 0,
    path[path.size - 1] >= plan.seam.ends.size
  require every i in 0..path.size {
    every j in 0..path.size { i == j or path[i] != path[j] }
  }

  require every from: Int {
    every to: Int { has_edge(path, from, to) == plan.comes_from(face, from, to) }
  }

  claim mesh.is_polygon(plan.size(), path)

  prove every i in 0..path.size { 0 <= path[i] < plan.size() } by {
    prove has_edge(path, path[i], path[next(i, path.size)])
  }

  if path.size < 3 {
    (first, last) = (path[0], path[path.size - 1])
    prove has_edge(path, first, last) and has_edge(path, last, first)
  }
}
