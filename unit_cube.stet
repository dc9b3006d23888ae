// Cuts the cube from (0, 0, 0) to (1, 1, 1). A grid does that for each of its mixed cells, so this
// uses Scardovelli and Zaleski's formulas, which are many times faster than a Gauge.
//
// The cube is mirrored so that the smaller piece lies at the origin. There the direction has no
// negative part, and the plane is at some depth over the origin, no higher than the center.

import vectors { vec3 }
import ./curve { Curve }
import ./float_order
import ./floats { clamped }
import ./geometry { Point, Vector }

pub data Section {
  offset: F64,           // How far the plane is above the cube's center.
  corners: List<Point>,  // Three to six, counterclockwise when seen from above.
}

// The length of `up` has to be 1.
pub fn section(up: Vector, fraction: F64) -> Section {
  require 0.0 < fraction < 1.0
  claim 3 <= result.corners.size <= 6
  claim identical(result.offset, offset_at(up, fraction))

  slopes = up.abs()
  is_mostly_full = fraction > 0.5
  depth = depth_that_holds(slopes, if is_mostly_full { 1.0 - fraction } else { fraction })

  var corners = corners_at([slopes.x, slopes.y, slopes.z], depth)
  mirrored = [
    (up.x < 0.0) != is_mostly_full,
    (up.y < 0.0) != is_mostly_full,
    (up.z < 0.0) != is_mostly_full,
  ]
  for edit corner in corners {
    if mirrored[0] { corner.x = 1.0 - corner.x }
    if mirrored[1] { corner.y = 1.0 - corner.y }
    if mirrored[2] { corner.z = 1.0 - corner.z }
  }

  // Each mirror turns the section over, and so does seeing it from the other piece.
  if (mirrored.count(is_mirrored => is_mirrored) % 2 == 1) != is_mostly_full { corners.reverse() }
  under_center = center_depth(slopes) - depth
  Section { offset: if is_mostly_full { under_center } else { -under_center }, corners }
}

fn center_depth(slopes: Vector) -> F64 { (slopes.x + slopes.y + slopes.z) / 2.0 }

// Returns the depth that has this share of the cube below it. The share is at most a half.
fn depth_that_holds(slopes: Vector, share: F64) -> F64 {
  if share == 0.5 { return center_depth(slopes) }
  (lesser, greater) = (min(slopes.x, slopes.y), max(slopes.x, slopes.y))
  (a, b, c) = (min(lesser, slopes.z), max(lesser, min(greater, slopes.z)), max(greater, slopes.z))

  // The floor keeps the formulas from underflowing.
  clamped(sorted_depth(a, b, c, max(share, 1e-30)), 0.0, center_depth(slopes))
}

// Each formula here keeps shares in order, and is held to its own range of depths, so that rounding
// can't make a step down where one takes over from another.
fn sorted_depth(a: F64, b: F64, c: F64, share: F64) -> F64 {
  // The plane crosses the four steepest edges.
  if a + b <= 2.0 * c * share and a + b <= c { return max(c * share + (a + b) / 2.0, a + b) }
  shallow_depth(a, b, c, 6.0 * b * c * share)
}

// The target is 6 b c times the share.
fn shallow_depth(a: F64, b: F64, c: F64, target: F64) -> F64 {
  claim if 0.0 <= a <= b <= 1.0 { 0.0 <= result <= a + b }

  if target < a * a { return corner_depth(a, target) }

  depth = edge_depth(a, target)
  if depth <= b or a == 0.0 { clamped(depth, a, b) } else { cubic_depth(a, b, c, target) }
}

// The plane cuts off one corner.
fn corner_depth(a: F64, target: F64) -> F64 {
  claim if 0.0 <= a <= 1.0 { 0.0 <= result <= a }

  root = curve.cube_root(target / (a * a))
  a * root
}

// It cuts off the flattest edge.
fn edge_depth(a: F64, target: F64) -> F64 { a / 2.0 + (target / 3.0 - a * a / 12.0).sqrt() }

// It has passed one or two more vertices, whose cubic terms the formula for an edge leaves out.
fn cubic_depth(a: F64, b: F64, c: F64, target: F64) -> F64 {
  claim if 0.0 <= a <= b <= 1.0 { b <= result <= a + b }

  t = past_second_vertex(a, b, c).solve((target - target_at_second_vertex(a, b)) / a)
  proof if 0.0 <= a <= 1.0 { float_order.of_product(a, t, t) }
  b + a * t
}

fn target_at_second_vertex(a: F64, b: F64) -> F64 { 3.0 * b * (b - a) + a * a }

// At the depth b + a t, the target has grown from its value at b by a times this curve.
fn past_second_vertex(a: F64, b: F64, c: F64) -> Curve {
  Curve { linear: 3.0 * (2.0 * b - a), square: 3.0 * a, cube: -a, knee: (c - b) / a }
}

// Three separate paths climb the edges from the origin to the far corner, and the plane crosses
// each once. Between one path and the next lies one more edge, which it may cross too.
fn corners_at(slopes: [F64; 3], depth: F64) -> List<Point> {
  var corners = List<Point>()
  corners.reserve(6)
  for axis in 0..3 {
    (first, next, last) = (slopes[axis], slopes[(axis + 1) % 3], slopes[(axis + 2) % 3])
    if depth <= first {
      corners.push(rotated(axis, depth / first, 0.0, 0.0))
      continue
    }

    if depth <= first + last {
      corners.push(rotated(axis, 1.0, 0.0, min((depth - first) / last, 1.0)))
    } else {
      corners.push(rotated(axis, 1.0, min((depth - (first + last)) / next, 1.0), 1.0))
    }

    // If the plane meets that edge at its very end, the next path has the same corner, unless that
    // path stops at its first edge.
    if depth < first + next or depth <= next {
      corners.push(rotated(axis, 1.0, min((depth - first) / next, 1.0), 0.0))
    }
  }

  corners
}

// Makes a point from its coordinates along this axis and the two after it.
fn rotated(axis: Int, first: F64, next: F64, last: F64) -> Point {
  match axis {
    0 => vec3(first, next, last)
    1 => vec3(last, first, next)
    else => vec3(next, last, first)
  }
}

pub spec fn offset_at(up: Vector, fraction: F64) -> F64 {
  if fraction > 0.5 {
    center_depth(up.abs()) - depth_that_holds(up.abs(), 1.0 - fraction)
  } else {
    -(center_depth(up.abs()) - depth_that_holds(up.abs(), fraction))
  }
}

pub proof fn greater_fraction_never_lowers_the_plane(up: Vector, less: F64, more: F64) {
  require geometry.has_unit_parts(up), 0.0 < less <= more < 1.0
  claim offset_at(up, less) <= offset_at(up, more)

  if more <= 0.5 {
    depth_keeps_order(up.abs(), less, more)
  } else if less > 0.5 {
    depth_keeps_order(up.abs(), 1.0 - more, 1.0 - less)
  } else {
    depth_keeps_order(up.abs(), less, less)
    depth_keeps_order(up.abs(), 1.0 - more, 1.0 - more)
  }
}

proof fn depth_keeps_order(slopes: Vector, less: F64, more: F64) {
  require 0.0 <= slopes.x <= 1.0, 0.0 <= slopes.y <= 1.0, 0.0 <= slopes.z <= 1.0
  require 0.0 <= less <= more <= 0.5
  claim 0.0 <= depth_that_holds(slopes, less) <= depth_that_holds(slopes, more)
  claim depth_that_holds(slopes, more) <= center_depth(slopes) <= 1.5

  (lesser, greater) = (min(slopes.x, slopes.y), max(slopes.x, slopes.y))
  (a, b, c) = (min(lesser, slopes.z), max(lesser, min(greater, slopes.z)), max(greater, slopes.z))
  prove 0.0 <= center_depth(slopes) <= 1.5
  sorted_depth_keeps_order(a, b, c, max(less, 1e-30), max(more, 1e-30))
}

proof fn sorted_depth_keeps_order(a: F64, b: F64, c: F64, less: F64, more: F64) {
  require 0.0 <= a <= b <= c <= 1.0, 0.0 < less <= more <= 0.5
  claim sorted_depth(a, b, c, less) <= sorted_depth(a, b, c, more)

  prove 2.0 * c * less <= 2.0 * c * more
  prove c * less + (a + b) / 2.0 <= c * more + (a + b) / 2.0

  shallow_depth_keeps_order(a, b, c, 6.0 * b * c * less, 6.0 * b * c * more)
}

proof fn shallow_depth_keeps_order(a: F64, b: F64, c: F64, less: F64, more: F64) {
  require 0.0 <= a <= b <= c <= 1.0, 0.0 <= less <= more <= 3.0
  claim shallow_depth(a, b, c, less) <= shallow_depth(a, b, c, more)

  if more < a * a { corner_depth_keeps_order(a, less, more) }
  if less >= a * a { edge_depth_keeps_order(a, less, more) }
  if a > 0.0 { cubic_depth_keeps_order(a, b, c, less, more) }
}

proof fn corner_depth_keeps_order(a: F64, less: F64, more: F64) {
  require 0.0 <= a <= 1.0, 0.0 <= less <= more < a * a
  claim corner_depth(a, less) <= corner_depth(a, more)

  curve.cube_root_keeps_order(less / (a * a), more / (a * a), 40)
  float_order.of_product(a, curve.cube_root(less / (a * a)), curve.cube_root(more / (a * a)))
}

proof fn edge_depth_keeps_order(a: F64, less: F64, more: F64) {
  require 0.0 <= a <= 1.0, a * a <= less <= more <= 3.0
  claim edge_depth(a, less) <= edge_depth(a, more)

  float_order.of_root(a / 2.0, less / 3.0 - a * a / 12.0, more / 3.0 - a * a / 12.0)
}

proof fn cubic_depth_keeps_order(a: F64, b: F64, c: F64, less: F64, more: F64) {
  require 0.0 < a <= b <= 1.0, less <= more
  claim cubic_depth(a, b, c, less) <= cubic_depth(a, b, c, more)

  (cubic, start) = (past_second_vertex(a, b, c), target_at_second_vertex(a, b))
  prove start.is_finite()
  curve.solving_keeps_order(cubic, (less - start) / a, (more - start) / a)
  float_order.of_product(a, cubic.solve((less - start) / a), cubic.solve((more - start) / a))
}
