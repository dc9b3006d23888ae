// Chooses a face's diagonals, as an order in which to cut off its corners, or "ears".
//
// However a face is split, its counterclockwise triangles less its clockwise ones cover it exactly
// once. So if none is clockwise they're inside it, and each can be judged on its own. That also
// holds for a face that touches itself, as when a cut leaves two arms of a V joined along a line.

import ./flat_face { FlatFace }
import ./mesh
import ./trim

// How many corners are weighed in every way. At first that takes about a millisecond. If a
// triangle strays, the second try takes 64 times as long.
const first_weighed = 64
const max_weighed = 256

// Moving each corner of a line by the blur can make a triangle twice that wide.
const max_false_width = 2.0

// What's wrong with some triangles, with the worst fault first.
data Cost {
  repeats: Int = 0,     // How many diagonals are edges already.
  overhang: F64 = 0.0,  // The width of the widest one that runs clockwise.
  misfits: Int = 0,     // How many run clockwise, or have their corners in a line.
  thinness: F64 = 0.0,  // The sum of one over each other width.
}

Cost is Ordered

data Plan { order: List<Int>, cost: Cost }

// The best way to fill in between two corners has a triangle from them to `apex`.
data Filling { cost: Cost = Cost {}, apex: Int = 0 }

pub data Choice {
  // All but three corners, each by its position among those that are left by then.
  order: List<Int>,
  stray: F64 = 0.0,  // How far a triangle is outside the face, beyond what the blur explains.
}

pub fn choose(shape: FlatFace) -> Choice {
  size = shape.face.size
  if has_clear_fan(shape) {
    return Choice { order: List.filled_by(size - 3, i => size - 1 - i) }
  }

  // The corners are taken as they stand first, since the precision may be more than they need.
  false_width = max_false_width * shape.blur.with_precision
  var best = plan(shape, first_weighed, slack: shape.blur.rounding)
  if best.cost.overhang > false_width and size > first_weighed {
    best = cheaper(best, plan(shape, max_weighed, slack: false_width))
  }

  if best.cost.overhang > false_width and not shape.has_clear_side {
    best = cheaper(best, plan(shape.turned_over(), max_weighed, slack: false_width))
  }

  Choice { order: best.order, stray: max(best.cost.overhang - false_width, 0.0) }
}

fn cheaper(take a: Plan, take b: Plan) -> Plan {
  if b.cost < a.cost { b } else { a }
}

fn plan(shape: FlatFace, weighed: Size, slack: F64) -> Plan {
  trimmed = trim.down_to(weighed, shape, slack)
  var corners = List.filled_by(shape.face.size, at => at), cost = Cost {}
  for at in trimmed {
    (from, to) = mesh.neighbors(corners, at)
    cost = cost.plus(Cost.of(shape, from, corners.remove(at), to))
  }

  rest = best_plan(shape, corners)
  Plan { order: trimmed + rest.order, cost: cost.plus(rest.cost) }
}

// A fan from the first corner is how a face is measured, so it leaves even a warped solid's volume
// as it was. It suits most convex faces.
fn has_clear_fan(shape: FlatFace) -> Bool {
  for i in 2..shape.face.size {
    if shape.width(0, i - 1, i) <= max_false_width * shape.blur.with_precision { return false }
    if i > 2 and shape.is_joined(0, i - 1) { return false }
  }

  true
}

// Weighs every way to split what's left of a face, in a time that grows as the cube of its size.
fn best_plan(shape: FlatFace, corners: [Int]) -> Plan {
  size = corners.size
  var best = List.filled(size, List.filled(size, Filling {}))
  for last in 2..size {
    for first in reverse 0..last - 1 {
      is_diagonal = last - first < size - 1
      base = Cost { repeats: Int(is_diagonal and shape.is_joined(corners[first], corners[last])) }
      for apex in first + 1..last {
        own = Cost.of(shape, corners[first], corners[apex], corners[last])
        cost = base.plus(own).plus(best[first][apex].cost).plus(best[apex][last].cost)
        if apex == first + 1 or cost < best[first][last].cost {
          best[first][last] = Filling { cost, apex }
        }
      }
    }
  }

  // The last triangle is what's left, and isn't cut off.
  Plan { order: order_between(best, 0, size - 1)[..size - 3], cost: best[0][size - 1].cost }
}

// The later corners go first, so that the earlier ones keep their positions.
// allow(may-not-terminate): an apex is between its ends, which are under `max_weighed` apart.
fn order_between(best: [List<Filling>], first: Int, last: Int) -> List<Int> {
  if last - first < 2 { return [] }
  apex = best[first][last].apex
  order_between(best, apex, last) + order_between(best, first, apex) + [first + 1]
}

fn Cost.of(shape: FlatFace, a: Int, b: Int, c: Int) -> Cost {
  width = shape.width(a, b, c)
  if width > shape.blur.rounding { return Cost { thinness: 1.0 / width } }
  Cost { misfits: 1, overhang: if width < -shape.blur.rounding { -width } else { 0.0 } }
}

fn Cost.plus(self, other: Cost) -> Cost {
  Cost {
    repeats: @repeats + other.repeats,
    overhang: max(@overhang, other.overhang),
    misfits: @misfits + other.misfits,
    thinness: @thinness + other.thinness,
  }
}
