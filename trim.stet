// Cuts corners off a face that's too large to weigh every way of splitting it.
//
// The corner with the most room goes first, so what's in a line or touches itself is left for last.
// A face that doesn't touch itself always has a corner with some room. Rating one visits all of the
// others, so the time grows as the square of the face's size.

import ./flat_face { FlatFace, Spot }
import ./mesh { next, previous }

// How good a corner is to cut off.
data Rating {
  is_repeat: Bool,
  harm: F64,  // How far its triangle may be outside the face.
  room: F64,  // The triangle's width, or how far it is from another corner if that's less.

  // The corner that does the harm. If that's cut off, this has to be rated again.
  blocker: Int? = none,
}

// One of a triangle's sides.
data Side { start: Spot, inward: Spot }

// Returns the corners to cut off until `size` are left, each by its position among those that are
// left by then. A corner that's just outside a triangle, by up to `slack`, may really be inside it.
pub fn down_to(size: Size, shape: FlatFace, slack: F64) -> List<Int> {
  require size >= 3

  if shape.face.size <= size { return [] }
  var corners = List.filled_by(shape.face.size, at => at), order = List<Int>()
  var ratings = corners.map(at => rate(shape, corners, at, slack))
  while corners.size > size {
    decreases corners.size

    best = ratings.find_min_by(rating => (rating.is_repeat, max(rating.harm, slack), -rating.room))
      else panic("there are corners")
    order.push(best)
    gone = corners.remove(best)
    ratings.remove(best)
    before = previous(best, corners.size)
    after = next(before, corners.size)
    for at, edit rating in ratings {
      if at == before or at == after or rating.blocker == gone {
        rating = rate(shape, corners, at, slack)
      }
    }
  }

  order
}

fn rate(shape: FlatFace, corners: [Int], at: Int, slack: F64) -> Rating {
  (from, to) = mesh.neighbors(corners, at)
  (a, b, c) = (shape.spots[from], shape.spots[corners[at]], shape.spots[to])
  (width, rounding) = (shape.width(from, corners[at], to), shape.blur.rounding)
  var rating = Rating { is_repeat: shape.is_joined(from, to), harm: max(-width, 0.0), room: width }
  if width <= rounding {
    // A spike with no width has to go sooner or later, but a corner in a straight side may not.
    is_spike = width >= -rounding
      and (min((b - a).length(), (c - b).length()) <= rounding or (b - a).dot(c - b) < 0.0)
    if is_spike { rating.room = rounding }
    return rating
  }

  (diagonal, left, right) = (Side.new(c, a), Side.new(a, b), Side.new(b, c))
  for other in corners {
    spot = shape.spots[other]
    depth = diagonal.depth_of(spot)
    if depth < -width or other == corners[at] { continue }

    // One that's at an end of the diagonal is in nobody's way.
    if min((spot - a).length(), (spot - c).length()) <= rounding { continue }
    inset = min(left.depth_of(spot), right.depth_of(spot))
    rating.room = min(rating.room, -min(depth, inset))
    if inset >= -slack and min(depth, width) > rating.harm {
      (rating.harm, rating.blocker) = (min(depth, width), other)
    }
  }

  rating
}

fn Side.new(start: Spot, end: Spot) -> Side {
  Side { start, inward: (end - start).perpendicular() / (end - start).length() }
}

fn Side.depth_of(self, spot: Spot) -> F64 { (spot - @start).dot(@inward) }
