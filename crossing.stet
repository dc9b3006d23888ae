// Finds out whether a face crosses itself by more than moving its corners a little could undo.
//
// A sound face goes once round the spots inside it, and not round any others. Moving each corner by
// some distance, the shift, only changes that for spots that are within the shift of an edge. So
// this splits the face's plane into patches until no edge is in them, and counts the turns round
// those that are wide enough. That finds a loop however short its edges are. A spike has no width,
// so it's found by its edges.

import random
import vectors { vec2 }
import ./blur { max_crossing }
import ./curve
import ./flat_face { Spot }
import ./floats { clamped }
import ./mesh { next }
import ./region

// A patch with no more edges than this is split along one of them, even if that ends inside it.
const few_edges = 4

// A long edge may split a fuller patch too, if it leaves this many times the shift on each side.
const min_room = 16.0

data Segment { from: Spot, to: Spot }

// An edge, and the part of it that's in a patch.
data Stretch { edge: Segment, part: Segment }

data Patch {
  corners: List<Spot>,
  stretches: List<Stretch>,
  probe: Spot,  // A spot in it, over the shift from its sides.
  turns: Int,   // How many times the face goes counterclockwise round that spot.
}

// `spots` are the face's corners, which may run either way.
pub fn is_crossed(spots: [Spot], leeway: F64) -> Bool {
  if is_star(spots) { return false }

  // Both edges of a crossing can move, so each only has to go half of the way.
  (depth, shift) = (max_crossing * leeway, max_crossing / 2.0 * leeway)
  edges = List
    .filled_by(spots.size, i => Segment { from: spots[i], to: spots[next(i, spots.size)] })
    .filter(edge => edge.from != edge.to)
  (low, high) = region.bounds(spots)
  margin = vec2(1.0, 1.0) * ((high - low).length() / 8.0 + 4.0 * shift)
  whole = Patch {
    corners: region.box(low - margin, high + margin),
    stretches: edges.map(edge => Stretch { edge, part: edge }),
    probe: low - margin * vec2(0.31, 0.73),
    turns: 0,
  }

  // Choosing edges at random keeps the search shallow, whatever order they come in.
  var patches: List<Patch> = [whole], rng = random.new(0), least = 0, most = 0
  while patches.pop() is some(patch) {
    if patch.stretches.is_empty() {
      if least <= patch.turns <= most { continue }

      // Rounding can spoil a count that was handed down, so a new one is made again from outside.
      turns = whole.turns_at(patch.probe)
      (least, most) = (min(least, turns), max(most, turns))
      if most - least > 1 { return true }
      continue
    }

    chosen = patch.stretches[rng.below(patch.stretches.size)]
    if patch.stretches.any(other => chosen.edge.crosses_by(other.edge, depth)) { return true }

    line = if patch.is_split_by(chosen, shift) { chosen.edge } else { patch.midline() }
    for side in [1.0, -1.0] {
      if patch.part(line, side, shift) is some(part) { patches.push(part) }
    }
  }

  false
}

// Says whether the face goes round the mean of its corners just once, and never turns back. That's
// so for nearly every face, and rules out a crossing.
fn is_star(spots: [Spot]) -> Bool {
  var center = Spot.zero()
  for spot in spots { center += spot }
  center = center / F64(spots.size)

  var forward = 0, backward = 0, laps = 0
  for i, spot in spots {
    (from, to) = (spot - center, spots[next(i, spots.size)] - center)
    forward += Int(from.cross(to) > 0.0)
    backward += Int(from.cross(to) < 0.0)
    laps += Int(from.y <= 0.0 and to.y > 0.0)
  }

  laps == 1 and max(forward, backward) == spots.size
}

// Says whether to split the patch along an edge. Past the edge's ends, its line can shred an area
// that has to be counted, or leave all of a fine curve on one side.
fn Patch.is_split_by(self, stretch: Stretch, shift: F64) -> Bool {
  Stretch { edge, part } = stretch
  if @stretches.size <= few_edges or (part.from != edge.from and part.to != edge.to) { return true }
  (low, high) = region.bounds(@corners)
  (length, room) = (edge.length(), min_room * shift * edge.length())
  8.0 * length > (high - low).length()
    and @corners.any(corner => edge.side_of(corner) > room)
    and @corners.any(corner => edge.side_of(corner) < -room)
}

// Returns a line that halves the patch across its length.
fn Patch.midline(self) -> Segment {
  (low, high) = region.bounds(@corners)
  (middle, size) = ((low + high) / 2.0, high - low)
  Segment {
    from: middle,
    to: middle + if size.x > size.y { vec2(0.0, size.x) } else { vec2(size.y, 0.0) },
  }
}

// Returns the part that's on one side of a line, or none if that's too narrow to outlast the shift.
fn Patch.part(self, line: Segment, side: F64, shift: F64) -> Patch? {
  corners = region.trimmed(@corners, spot => -side * line.side_of(spot))

  // The very center of a symmetric face is often on one of its edges or corners.
  probe = (try region.centroid(corners)).mix(corners[0].mix(corners[1], 0.3719), 0.0613)
  for i, from in corners {
    if not (Segment { from, to: corners[next(i, corners.size)] }.distance_to(probe) > shift) {
      return none
    }
  }

  var stretches = List<Stretch>()
  stretches.reserve(@stretches.size)
  for stretch in @stretches {
    if stretch.edge == line { continue }
    Segment { from, to } = stretch.part
    (here, there) = (side * line.side_of(from), side * line.side_of(to))
    if here <= 0.0 and there <= 0.0 { continue }
    cut = if here < 0.0 or there < 0.0 { from.mix(to, here / (here - there)) } else { from }
    part = Segment {
      from: if here < 0.0 { cut } else { from },
      to: if there < 0.0 { cut } else { to },
    }

    stretches.push(Stretch { edge: stretch.edge, part })
  }

  Patch { corners, stretches, probe, turns: @turns_at(probe) }
}

// Counts the turns round a spot in the patch, by the edges that lie between it and the probe.
fn Patch.turns_at(self, spot: Spot) -> Int {
  path = Segment { from: @probe, to: spot }
  @turns + @stretches.sum(stretch => {
    edge = stretch.edge
    if not path.crosses(edge) { 0 } else if edge.side_of(spot) > 0.0 { 1 } else { -1 }
  })
}

fn Segment.length(self) -> F64 { (@to - @from).length() }

// It's positive on the left.
fn Segment.side_of(self, spot: Spot) -> F64 { (@to - @from).cross(spot - @from) }

// A spot that's on a line counts as being on its right, so a path through a corner crosses only
// once.
fn Segment.crosses(self, other: Segment) -> Bool {
  (@side_of(other.from) > 0.0) != (@side_of(other.to) > 0.0)
    and (other.side_of(@from) > 0.0) != (other.side_of(@to) > 0.0)
}

// Two edges can only come uncrossed when an end of one passes the other.
fn Segment.crosses_by(self, other: Segment, depth: F64) -> Bool {
  @parts(other, depth) and other.parts(self, depth)
}

// Says whether the other's ends are on opposite sides of this line, each by more than the depth.
fn Segment.parts(self, other: Segment, depth: F64) -> Bool {
  (here, there) = (@side_of(other.from), @side_of(other.to))
  min(max(here, there), -min(here, there)) > depth * @length()
}

fn Segment.distance_to(self, spot: Spot) -> F64 {
  (along, offset) = (@to - @from, spot - @from)
  (offset - along * clamped(offset.dot(along) / along.length_squared(), 0.0, 1.0)).length()
}
