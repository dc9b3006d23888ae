// Convex regions of a plane, which a search trims as it goes.

import vectors { vec2 }
import ./flat_face { Spot }
import ./mesh { next }

// The corners run counterclockwise.
pub fn box(low: Spot, high: Spot) -> List<Spot> {
  [low, vec2(high.x, low.y), high, vec2(low.x, high.y)]
}

// Returns the lowest and the highest corner of the least box around some spots.
pub fn bounds(spots: [Spot]) -> (Spot, Spot) {
  var low = spots[0], high = spots[0]
  for spot in spots { (low, high) = (low.min(spot), high.max(spot)) }
  (low, high)
}

// Returns none if the region has no area.
pub fn centroid(region: [Spot]) -> Spot? {
  var moment = vec2(0.0, 0.0), area = 0.0
  for i in 2..region.size {
    (a, b) = (region[i - 1] - region[0], region[i] - region[0])
    moment += (a + b) * a.cross(b).abs()
    area += a.cross(b).abs()
  }

  if area > 0.0 { region[0] + moment / (3.0 * area) } else { none }
}

// Returns the part of a region where a linear function isn't positive.
pub fn trimmed(region: [Spot], excess: fn(Spot) -> F64) -> List<Spot> {
  var kept = List<Spot>()
  for i, from in region {
    to = region[next(i, region.size)]
    (here, there) = (excess(from), excess(to))
    if here <= 0.0 { kept.push(from) }
    if (here <= 0.0) != (there <= 0.0) { kept.push(from + (to - from) * (here / (here - there))) }
  }

  kept
}
