// Cuts the cube from (0, 0, 0) to (1, 1, 1). A grid does that for each of its mixed cells, so this
// uses Scardovelli and Zaleski's formulas, which are many times faster than a Gauge.
//
// The cube is mirrored so that the smaller piece lies at the origin. There the direction has no
// negative part, and the plane is at some depth over the origin, no higher than the center.

import vectors { vec3 }
import ./geometry { Point, Vector }

pub data Section {
  offset: F64,           // How far the plane is above the cube's center.
  corners: List<Point>,  // Three to six, counterclockwise when seen from above.
}

// The length of `up` has to be 1.
pub fn section(up: Vector, fraction: F64) -> Section {
  require 0.0 < fraction < 1.0
  claim 3 <= result.corners.size <= 6

  slopes = up.abs()
  is_mostly_full = fraction > 0.5
  center = (slopes.x + slopes.y + slopes.z) / 2.0
  share = coarsened(if is_mostly_full { 1.0 - fraction } else { fraction })
  depth = if share == 0.5 { center } else { min(depth_that_holds(slopes, share), center) }

  var corners = outline([slopes.x, slopes.y, slopes.z], depth)
  mirrored = [
    (up.x < 0.0) != is_mostly_full,
    (up.y < 0.0) != is_mostly_full,
    (up.z < 0.0) != is_mostly_full,
  ]
  for edit corner in corners {
    if mirrored[0] { corner.x = 1.0 - corner.x }
    if mirrored[1] { corner.y = 1.0 - corner.y }
    if mirrored[2] { corner.z = 1.0 - corner.z }
  }

  // Each mirror turns the outline over, and so does seeing it from the other piece.
  if (mirrored.count(is_mirrored => is_mirrored) % 2 == 1) != is_mostly_full { corners.reverse() }
  Section { offset: if is_mostly_full { center - depth } else { depth - center }, corners }
}

// The formulas are off by a few units in the last place, which could put the planes of neighboring
// F64s in the wrong order. So this rounds a share up to a multiple of 256 such units, which adds at
// most 2e-14. Its floor keeps the formulas from underflowing.
fn coarsened(share: F64) -> F64 { F64.from_bits((max(share, 1e-30).bits() + 255) / 256 * 256) }

// Returns the depth that has this share of the cube below it. The share is at most a half.
fn depth_that_holds(slopes: Vector, share: F64) -> F64 {
  (lesser, greater) = (min(slopes.x, slopes.y), max(slopes.x, slopes.y))
  (a, b, c) = (min(lesser, slopes.z), max(lesser, min(greater, slopes.z)), max(greater, slopes.z))

  // The plane crosses the four steepest edges.
  if a + b <= 2.0 * c * share and a + b <= c { return c * share + (a + b) / 2.0 }

  // It cuts off one corner.
  target = 6.0 * b * c * share
  if target < a * a { return (a * target).cbrt() }

  // It cuts off the flattest edge.
  depth = a / 2.0 + (target / 3.0 - a * a / 12.0).sqrt()
  if depth <= b or a == 0.0 { return depth }

  // It has passed one or two more vertices, whose cubic terms that formula left out. They're small
  // enough for four of Newton's steps to converge.
  var past_b = min(depth - b, a)
  for _ in 0..4 {
    (level, past_c) = (b + past_b, max(past_b - (c - b), 0.0))
    (b_term, c_term) = (past_b * (past_b / a), past_c * (past_c / a))
    excess = 3.0 * level * (level - a) + a * a - b_term * past_b - c_term * past_c - target
    rate = 3.0 * (2.0 * level - a - b_term - c_term)
    past_b = (past_b - excess / rate).clamp(0.0, a)
  }

  b + past_b
}

// Three separate paths climb the edges from the origin to the far corner, and the plane crosses
// each once. Between one path and the next lies one more edge, which it may cross too.
fn outline(slopes: [F64; 3], depth: F64) -> List<Point> {
  var corners = List<Point>()
  corners.reserve(6)
  for axis in 0..3 {
    (first, next, last) = (slopes[axis], slopes[(axis + 1) % 3], slopes[(axis + 2) % 3])
    if depth <= first {
      corners.push(rotated(axis, depth / first, 0.0, 0.0))
      continue
    }

    if depth <= first + last {
      corners.push(rotated(axis, 1.0, 0.0, min((depth - first) / last, 1.0)))
    } else {
      corners.push(rotated(axis, 1.0, min((depth - (first + last)) / next, 1.0), 1.0))
    }

    // If the plane meets that edge at its very end, the next path has the same corner, unless that
    // path stops at its first edge.
    if depth < first + next or depth <= next {
      corners.push(rotated(axis, 1.0, min((depth - first) / next, 1.0), 0.0))
    }
  }

  corners
}

// Makes a point from its coordinates along this axis and the two after it.
fn rotated(axis: Int, first: F64, next: F64, last: F64) -> Point {
  match axis {
    0 => vec3(first, next, last)
    1 => vec3(last, first, next)
    else => vec3(next, last, first)
  }
}
